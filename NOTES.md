# Notes

## Rules that must always hold
1. Nodes that my links can connect are connected by the chosen links, and no other such set of links
   weighs less.
2. The chosen links never form a cycle.
3. Where weights are equal, the link that I listed first wins.
4. I get the same answer on any number of threads. Nor does the order of my links change the lasting
   clusters or their scores at all, with a trim or without one.
5. A cut puts two nodes together exactly when links no heavier than the threshold join them.
6. The history has one merge for each chosen link, cheapest first, and each says truly which two
   clusters it joined.
7. A link that makes no sense is refused by its position, and is never skipped or guessed at.
8. Every lasting cluster, trimmed or not, has at least the least size, is exactly a cluster of some
   ordinary cut, and shares no node with another. Under a trim, none loses more than the percentage
   that I asked for, and none gains a member.
9. No other choice of candidates that share no node has a greater total score, apart from near ties
   and README.md's exception for a lone part. That exception aside, a candidate replaces those
   chosen inside it if its exact score is at least the sum of theirs. One that falls short by a part
   in 10^14 or more never does, however large or small my weights, resolution and network are.
10. No member that stays entered its cluster later than one that was trimmed from it.
11. All resolutions that are no greater than my lightest weight give the same clusters, with the
    same starts and ends, at any trim. Only the scores differ.

## Other rules
- The rounds needn't be just as SPEC.md describes them, so long as the answers are the same. Heavy
  links may wait, and a thread may run rounds on its own range of nodes.
- `Forest` may gain private fields, so a caller's pattern for one should end with `..`.
- Weights are 64-bit floats.
- A link from a node to itself is accepted, and is never chosen.
- 0.0 and -0.0 are equal weights, so position settles them. A merge has its link's weight unchanged.
- The total is NaN if the forest has infinite weights of both signs.
- `cut_into` may stop between links of equal weight, and then uses the ones that were listed first.
- The lasting clusters of ten million nodes take a few seconds at most, however deep the hierarchy,
  and with any trim.
