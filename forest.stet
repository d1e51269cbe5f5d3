// Finds the cheapest links that join a network, and turns them into a hierarchy of clusters.

pub module
