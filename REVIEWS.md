# Reviews

## 2027-01-07: no bug found
### What was tried
All of it went through a program that imports the package.
- 36,000 networks of up to 40 nodes were compared with a version that uses exact fractions: the
  links, total, history, cuts, lasting clusters, scores, trims and refusals. They had many ties,
  both zeros, both infinities, and the least and greatest floats.
- 906 networks of up to 1.6 million nodes, in 16 shapes, were compared with a separate Kruskal's
  algorithm and choice of clusters, on 1, 2, 3, 4 and 8 threads. Some had their nodes or links
  shuffled, or a size at the edge of one of the code's blocks.
- Among 6 million links, the first bad one was named wherever it was put.
- On 10 million shuffled nodes, in two chains, a star and a random tree, `lasting_clusters` took up
  to 1.7 s, and a trim of 50 up to 2.8 s.

Nothing panicked or hung. The only answers that differed were choices of lasting clusters whose
scores tied or nearly tied, and those of item 4 below. Billions of nodes or links weren't tried.

### For the owner to decide
The written rules allow each of these, but they could surprise a user. A chain's weights are for the
links 0-1, 1-2 and so on. The least size is 2, and the resolution is 1 unless it's given.
1. **An exact tie of scores goes either way, depending on the resolution.** In the chain 3, 4, 3, 6,
   3, the candidate [0, 1, 2, 3] scores 1/3, and the two pairs inside it 1/6 each. It should replace
   them, since its score is at least their sum. It does at resolutions 1, 0.1 and 0.001, but 0.01
   gives [0, 1], [2, 3], [4, 5]. The chain 5, 8, 5, 20, 1 is wrongly split at 1 and 0.001, and not
   at 0.1 or 0.01. The rules let rounding settle a near tie, but whole weights can tie exactly, and
   README.md says that a resolution below the lightest weight "only scales the scores". Should the
   choice be the same at all such resolutions, or should that sentence warn of ties?
2. **Items with no link to a group can change its clusters.** The chain 1, 1.1, 1 gives [0, 1] and
   [2, 3], which score 0.18 each, though all four together would score 3.6. Add a separate pair,
   4-5 of weight 1, and it gives [0, 1, 2, 3] and [4, 5]. That's the exception for a single
   candidate that never ends. So connected data that's really one group is split, with no warning,
   if it has two large knots. Should a caller be able to turn the exception off?
3. **A trim can do nothing when weights are equal.** In a chain of 50 links of weight 1 and then 10
   of weight 2, a trim of 10 removes no node, and one of 17 removes all ten. This is the open
   question in NOTES.md.
4. **Huge weights with a tiny resolution give the wrong choice.** The chain 1e300, 2e300, 1e300,
   2.1e300, 1e300 at resolution 5e-324 gives [0, 1, 2, 3] and [4, 5], where the three pairs score
   more. NOTES.md names this limit, and README.md doesn't. Real distances are unlikely to meet it.
