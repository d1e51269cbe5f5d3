# Reviews

## 2027-01-07: no bug found
### What was tried
All of it went through a program that imports the package.
- 36,000 networks of up to 40 nodes were compared with a version that uses exact fractions: the
  links, total, history, cuts, lasting clusters, scores, trims and refusals. They had many ties,
  both zeros, both infinities, and the least and greatest floats.
- 906 networks of up to 1.6 million nodes, in 16 shapes, were compared with a separate Kruskal's
  algorithm and choice of clusters, on 1, 2, 3, 4 and 8 threads. Some had their nodes or links
  shuffled, or a size at the edge of one of the code's blocks.
- Among 6 million links, the first bad one was named wherever it was put.
- On 10 million shuffled nodes, in two chains, a star and a random tree, `lasting_clusters` took up
  to 1.7 s, and a trim of 50 up to 2.8 s.

Nothing panicked or hung. The only answers that differed were choices of lasting clusters whose
scores tied or nearly tied, and those of item 4 below. Billions of nodes or links weren't tried.

### For the owner to decide
The written rules allow each of these, but they could surprise a user. A chain's weights are for the
links 0-1, 1-2 and so on. The least size is 2, and the resolution is 1 unless it's given.
1. **An exact tie of scores goes either way, depending on the resolution.** In the chain 3, 4, 3, 6,
   3, the candidate [0, 1, 2, 3] scores 1/3, and the two pairs inside it 1/6 each. It should replace
   them, since its score is at least their sum. It does at resolutions 1, 0.1 and 0.001, but 0.01
   gives [0, 1], [2, 3], [4, 5]. The chain 5, 8, 5, 20, 1 is wrongly split at 1 and 0.001, and not
   at 0.1 or 0.01. The rules let rounding settle a near tie, but whole weights can tie exactly, and
   README.md says that a resolution below the lightest weight "only scales the scores". Should the
   choice be the same at all such resolutions, or should that sentence warn of ties?
2. **Items with no link to a group can change its clusters.** The chain 1, 1.1, 1 gives [0, 1] and
   [2, 3], which score 0.18 each, though all four together would score 3.6. Add a separate pair,
   4-5 of weight 1, and it gives [0, 1, 2, 3] and [4, 5]. That's the exception for a single
   candidate that never ends. So connected data that's really one group is split, with no warning,
   if it has two large knots. Should a caller be able to turn the exception off?
3. **A trim can do nothing when weights are equal.** In a chain of 50 links of weight 1 and then 10
   of weight 2, a trim of 10 removes no node, and one of 17 removes all ten. This is the open
   question in NOTES.md.
4. **Huge weights with a tiny resolution give the wrong choice.** The chain 1e300, 2e300, 1e300,
   2.1e300, 1e300 at resolution 5e-324 gives [0, 1, 2, 3] and [4, 5], where the three pairs score
   more. NOTES.md names this limit, and README.md doesn't. Real distances are unlikely to meet it.

## 2027-01-08: no bug found
### What was tried
This review looked where the last one didn't, again through programs that import the package.
- **Mixed networks.** 4,000 of them, of up to 1.4 million nodes and 4 million links, changed their
  shape and kind of weight along the list. The links, history, branches and cuts agreed with
  bench/plain.stet. Some were rerun on 1 and 64 threads, without AVX-512, with every guard kept, and
  as JavaScript and Wasm, and all gave the same answers.
- **Totals.** 2,000 sums of up to 600,000 weights equaled the exact sum, rounded once. They included
  canceling weights, halfway cases, overflow and the least floats.
- **Time and memory.** 1,140 sparse, dense and nearly empty networks had hubs, repeats, links from a
  node to itself, or rising or falling weights. `connect` took under 1 s, and a trim of 10 million
  nodes under 3 s. `connect` stayed within README.md's memory allowance, and so did lasting clusters
  on the four networks, each in three sizes, where theirs was measured.
- **The largest inputs that fit in 24 GB.** 600 million nodes and, separately, 900 million links
  gave the known history. 2^31 or more of either still haven't been tried.
- **The same network in disguise.** 20,000 were renumbered, listed twice and shuffled, with their
  weights and resolution scaled by a power of two. No trimmed cluster or score changed.
- **Several callers at once,** in tasks, on cores and inside a parallel loop, got the same answers.
  So did a call after others were stopped by a limit on time or memory. A real server wasn't tried.
- **README.md's** examples and demos print what it says. An importer's release, `stet prove deps`
  and slow/relying.sh pass.

Node 22 itself crashed on some Wasm runs, and didn't with `--no-turbo-fast-api-calls`, so that isn't
counted against the package.

### For the owner to decide
The four points above are still open. The written rules allow these two as well.

5. **Large node numbers can use up the memory, even with one link.** With 600 million nodes and the
   one link 0-599,999,999, `connect` took 13 GB. With a billion nodes, of which 3 million had links,
   the process was killed on a 24 GB machine. README.md allows 30 bytes for each node, but a caller
   who uses database ids as nodes may only notice its limit of 4,294,967,295. Should it tell them to
   renumber their nodes, or should a node with no link cost less?
6. **An infinite weight is a link to some calls, and no link to others.** The chain 1, infinity, 1
   has all three links chosen, one tree and an infinite total. But with a least size of 4 all four
   nodes are noise, since lasting clusters take that link as absent. A caller whose table of
   distances has infinity for "no route" is told that everything is connected. NOTES.md says that
   such a link is chosen, and README.md only that it's allowed. Should it say to leave those out?
