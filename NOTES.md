# Notes

## Open questions
- SPEC.md doesn't say what a weight is. It's an F64 here, which holds distances, and whole numbers
  up to 2^53 exactly.
- SPEC.md doesn't say how large "huge" is. Nodes and links are numbered in 32 bits, which allows
  4,294,967,295 of each.

## Rules that must always hold
1. Nodes that my links can connect are connected by the chosen links, and no other such set of links
   weighs less.
2. The chosen links never form a cycle.
3. Where weights are equal, the link that I listed first wins.
4. I get the same answer on any number of threads.
5. A cut puts two nodes together exactly when links no heavier than the threshold join them.
6. The history has one merge for each chosen link, cheapest first, and each says truly which two
   clusters it joined.
7. A link that makes no sense is refused by its position, and is never skipped or guessed at.
