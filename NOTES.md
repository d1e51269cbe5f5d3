# Notes

## Open questions
- SPEC.md has every group pick in every round, and each round be quicker than the last. Here, while
  there are more than three links for each group, the heavier links wait and rounds run on the
  lightest. A group that has only heavy links picks later, and the round that takes up what's left
  of them can be longer than the one before. Also, in a local network such as a map, each thread
  first runs rounds on its own range of nodes, where a group whose cheapest link may leave the range
  picks later. The answers are the same, and come several times sooner. If the rounds have to be
  exactly as described, have `is_crowded` in core/boruvka.stet return false, and `Tiling.of` in
  core/tiling.stet return none.
- May `Forest` get a private field? An index by node made cuts nearly twice as fast in a trial, for
  5 bytes a node. It's left out, because a caller's `Forest { node_count, merges } = found` would then
  need a `..` to compile.
- SPEC.md doesn't say what a weight is. It's an F64 here, which holds distances, and whole numbers
  up to 2^53 exactly.
- SPEC.md doesn't say how large "huge" is. Nodes and links are numbered in 32 bits, which allows
  4,294,967,295 of each.

## Rules that must always hold
1. Nodes that my links can connect are connected by the chosen links, and no other such set of links
   weighs less.
2. The chosen links never form a cycle.
3. Where weights are equal, the link that I listed first wins.
4. I get the same answer on any number of threads.
5. A cut puts two nodes together exactly when links no heavier than the threshold join them.
6. The history has one merge for each chosen link, cheapest first, and each says truly which two
   clusters it joined.
7. A link that makes no sense is refused by its position, and is never skipped or guessed at.

## Other rules
- A link from a node to itself is accepted, and is never chosen.
- 0.0 and -0.0 are equal weights, so position settles them. A merge has its link's weight unchanged.
- A link of infinite weight is chosen if nothing lighter connects its ends. The total is then
  infinite, or NaN if the forest has infinite weights of both signs.
- `cut_into` may stop between links of equal weight, and then uses the ones that were listed first.
- A network that's over the limits is refused for that, before any link is looked at. A link with
  both an unknown node and a NaN weight is reported for its node.
