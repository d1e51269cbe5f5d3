# Notes

## Rules that must always hold
1. Nodes that my links can connect are connected by the chosen links, and no other such set of links
   weighs less.
2. The chosen links never form a cycle.
3. Where weights are equal, the link that I listed first wins.
4. I get the same answer on any number of threads.
5. A cut puts two nodes together exactly when links no heavier than the threshold join them.
6. The history has one merge for each chosen link, cheapest first, and each says truly which two
   clusters it joined.
7. A link that makes no sense is refused by its position, and is never skipped or guessed at.
8. Every lasting cluster has at least the least size, is exactly a cluster of some ordinary cut, and
   shares no node with another.
9. No other choice of candidates that share no node has a greater total score, apart from rounding,
   which may count a near tie as a tie (rule 14), and the one exception below.
10. Neither the number of threads nor the order of my links changes the lasting clusters or their
    scores at all.
11. Under a trim, no cluster loses more than the percentage that I asked for, and none gains a
    member. Rules 8 and 10 hold for what's left.
12. No member that stays entered its cluster later than one that was trimmed from it.
13. All resolutions that are no greater than my lightest weight give the same clusters, with the
    same starts and ends, at any trim. Only the scores differ.
14. A candidate whose exact score is at least the sum of those chosen inside it replaces them, apart
    from the exception. One that falls short by a part in 10^14 or more never does, however large or
    small my weights, resolution and network are.

## Other rules
- The rounds needn't be just as SPEC.md describes them, so long as the answers are the same. Heavy
  links may wait, and a thread may run rounds on its own range of nodes.
- `Forest` may gain private fields, so a caller's pattern for one should end with `..`.
- Weights are 64-bit floats.
- A link from a node to itself is accepted, and is never chosen.
- 0.0 and -0.0 are equal weights, so position settles them. A merge has its link's weight unchanged.
- A link of infinite weight is chosen if nothing lighter connects its ends. The total is then
  infinite, or NaN if the forest has infinite weights of both signs.
- `cut_into` may stop between links of equal weight, and then uses the ones that were listed first.
- A network that's over the limits is refused for that, before any link is looked at. A link with
  both an unknown node and a NaN weight is reported for its node.

### Lasting clusters
- Weights are distances. One below the resolution counts as the resolution, and an infinite one as
  absent. A weight's closeness is the resolution divided by it. Links of equal weight act together.
- A cluster is large if it has at least the least size. A candidate starts where a large cluster
  forms out of small ones alone, or where large ones join, which ends theirs. Taking in only small
  ones leaves it the same candidate. One that never ends has an infinite end, of closeness 0.
- A candidate's members are the nodes that it has before its end. Its score is the sum, over them,
  of the closeness of the member's entry minus that of the end.
- Working upward, a candidate replaces those chosen inside it if its score is at least the sum of
  theirs. The exception: if exactly one never ends, it's chosen only when it's the only candidate.
- Under a very fine resolution, a score may be too small for a float, and is then given as 0. That
  never affects the choice.
- A node in no chosen candidate is noise, which can't be taken for a cluster's number. Clusters are
  numbered from 0 in order of their lowest nodes, and nodes are listed in order.
- A refusal is for the first of these: a least size below 2, a resolution that isn't a finite number
  above 0, and a link of the forest with a negative weight. It names the lightest such link, and the
  first listed among equals. Minus infinity is negative, and minus zero isn't.
- A forest can be asked many times, without its links. Ten million nodes take a few seconds at most,
  however deep the hierarchy, and with any trim.

### Trimming
- A trim is a whole percentage from 0 to 50. Any other is refused, after the three refusals above.
- The clusters are chosen as without it. Each then gives up the members that entered it last, up to
  that percentage of its size, rounded down. Those become noise. A trim of 0 changes nothing.
- Members that entered at the same weight go or stay together, and trimming stops at the first such
  group that doesn't fit. So those that a cluster started with always stay.
- Each cluster keeps its start, end and score. They're numbered by the lowest nodes that they keep.
- A caller's `match` on the three cases of `LastingProblem` has to keep compiling, so a bad trim is
  a failure of its own, from a call of its own.
