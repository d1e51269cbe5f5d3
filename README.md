# forest

A parallel Borůvka package that finds the cheapest links joining a huge network, and turns them into
a hierarchy of clusters.
