// Finds the cheapest links that join a network, and turns them into a hierarchy of clusters.

pub module

import ./core/network

pub type Link = network.Link
pub type Problem = network.Problem
