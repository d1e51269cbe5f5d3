# forest

This Stet package finds the cheapest links that connect a network, such as the least cable that
joins some villages. You give it numbered nodes, and links between them that each have a weight. It
returns the links to use, and a history of how they join the nodes into ever larger clusters.

That history also groups similar items. You can cut it at a threshold, or ask for the clusters that
last over a wide range of thresholds and call the other items noise.

In technical terms, it finds a minimum spanning forest and its single-linkage dendrogram, by a
parallel form of Borůvka's algorithm. Four cores connect 100 million links in a second or two.

## Connecting a network
In your program's folder, run `stet add DIR local/forest`, where DIR is this package's folder. If
you have no program yet, `stet new . tool empty` starts one. Then put this in src/main.stet, and run
it with `stet run src/main.stet`. The comments show what it prints.

```stet
import local/forest { Link }

fn main() {
  // Nodes are numbered from 0. There are four here.
  found = forest.connect(4, [
    Link { from: 0, to: 1, weight: 4.0 },
    Link { from: 1, to: 2, weight: 1.0 },
    Link { from: 0, to: 2, weight: 3.0 },
    Link { from: 2, to: 3, weight: 7.5 },
  ])

  Console.print("{found.links()}")  // [1, 2, 3]
  Console.print("{found.total_weight()}")  // 11.5
  Console.print("{found.cut(3.0).members()}")  // [[0, 1, 2], [3]]
}
```

A longer demo lays cable between six villages, and draws their hierarchy. Run it from this folder:

    stet build demo/main.stet -o tmp/demo && tmp/demo

| Call | What it gives |
|-|-|
| `connect(node_count, links)` | The `Forest`. It fails at the first link that names an unknown node or has a NaN weight, and says which that is. |
| `found.links()` | The chosen links' positions in your list, cheapest first. |
| `found.total_weight()` | Their exact sum, rounded once. |
| `found.tree_count()` | How many separate parts the network has. |
| `found.merges` | The history, in the same order. Each merge has its `link` and `weight`, the clusters that it `kept` and `absorbed`, and the new cluster's `size`. A cluster is named by its lowest node. |
| `found.branches()` | The history as a tree. Each merge has two sides, which are nodes or earlier merges. |
| `found.cut(threshold)` | The `Clusters` that links no heavier than the threshold make. It fails if the threshold is NaN. |
| `found.cut_into(count)` | Exactly that many clusters, or none unless `count` is from `tree_count()` to `node_count`. |
| `clusters.labels`, `.count`, `.members()` | Each node's cluster, how many there are, and each one's nodes. They're numbered from 0, in order of their lowest nodes. |
| `found.lasting_clusters(least_size, resolution)` | The clusters that last, and the nodes that are noise. See [Lasting clusters](#lasting-clusters). |
| `found.trimmed_clusters(least_size, resolution, trim)` | The same, after each cluster gives up its last members, up to `trim` percent of them. See [Trimming clusters](#trimming-clusters). |

Links have no direction, and may repeat. Weights may be negative or infinite. Among equal weights,
the link that's listed first wins.

**Leave out links that don't exist.** An infinite weight doesn't mean "no route". Such a link is
chosen if nothing else connects its ends, and then it joins two trees into one and makes the total
infinite. Only lasting clusters take it as absent.

There can be up to 4,294,967,295 nodes, and as many links. But **unused node numbers cost memory
too:** one link between nodes 0 and 99,999,999 takes 2.2 GB. If your ids are sparse, as a database's
often are, renumber them from 0.

`connect` uses every core, unless `STET_CORES` sets a number. Inside a server's request or
background work, `tasks.workers` or `tasks.isolated`, Stet runs parallel loops on one thread, and
the answer is the same.

## What's proved, and what's only tested
Stet proves these of the real code, for every input, **whenever a call returns:**
- **The forest is the cheapest.** The chosen links join two nodes exactly when your links do. They
  have no cycle, and no other forest that joins as much weighs less.
- **Ties go by position.** A link is chosen exactly when its ends aren't joined by the links that
  are lighter, or are as light and listed earlier. That allows only one answer, however the work is
  divided.
- **The history is true.** It has one merge for each chosen link, cheapest first and then by
  position. Each has its link's weight, the names of the two clusters that it joined, and the sum of
  their sizes. `links`, `branches` and `tree_count` agree with it.
- **Cuts are exact.** Two nodes get the same label exactly when your links that are no heavier than
  the threshold join them, and the clusters and their members are listed in order. `cut_into`
  follows the history until just that many clusters are left, and gives none only if it can't.
- **Lasting clusters are real clusters.** Each has at least the least size, is exactly a cluster of
  some cut, and shares no node with another or with the noise. Every node is listed under its label,
  in order. All of that holds after a trim too.
- **A trim takes no more than you ask.** Each trimmed cluster is part of an untrimmed one, and has
  its start, end and score. None disappears, or loses more than the percentage. A trim of 0 changes
  nothing.
- **Only bad input is refused, and it always is.** Each call fails exactly when this page says, and
  for the first problem. `connect` reports a limit before any link, and a link's unknown node before
  its weight.

These are only tested, mostly by comparing generated networks with slow and obvious versions:
- **A call returns,** and neither panics nor runs forever. The tests go up to 25 million nodes.
  Billions of linked nodes haven't been tried, nor have 2^31 links or more, for lack of memory.
- **You get the right lasting clusters,** with the right starts, ends and scores. An answer that
  called every node noise would meet the proofs. So it's tests that show that the choice has the
  best total score, that exact ties go to the outer cluster, and that neither the order of your
  links nor a resolution below your lightest weight changes the clusters.
- **A trim takes the right members.** Those are the last to enter, as many as the rules allow, and
  never those that the cluster started with. A trim that took nothing would meet the proofs.
- **Real threads give the same answer,** whether there are 1, 2, 3, 4 or 8 of them. The proofs trust
  Stet that a parallel loop gives a plain loop's result, and that its libraries' sorts are right.
- **`total_weight` is the exact sum,** and each problem's message says what's wrong.

Some facts that the proofs rely on are checked on every call, which would panic if one were false.
They are that no link is chosen twice, that each merge is of two different clusters, that the links
picked within one thread's range of nodes form no cycle, that each part of the sorted history fills
its place, and that indexes and arithmetic are in range. Times and memory are only measured.

## Lasting clusters
You may not know a good threshold, or your cuts may be spoiled by strays, which are items that
belong to no group. Then ask for the clusters that last over a wide range of thresholds. They can be
tight in one place and loose in another, and a node that's in none of them is noise.

```stet
import local/forest { Link }

fn main() {
  // A tight group, a looser one, and a stray.
  found = forest.connect(7, [
    Link { from: 0, to: 1, weight: 1.0 },
    Link { from: 1, to: 2, weight: 1.0 },
    Link { from: 3, to: 4, weight: 2.0 },
    Link { from: 4, to: 5, weight: 2.0 },
    Link { from: 2, to: 3, weight: 8.0 },
    Link { from: 5, to: 6, weight: 16.0 },
  ])

  // A cluster needs at least 3 nodes, and a distance below 1.0 counts as 1.0.
  lasting = found.lasting_clusters(3, 1.0)
  Console.print("{lasting.clusters.map(one => one.members)}")  // [[0, 1, 2], [3, 4, 5]]
  Console.print("{lasting.noise}")  // [6]
  match lasting.labels[6] {
    some(number) => Console.print("node 6 is in cluster {number}")
    none => Console.print("node 6 is noise")
  }
}
```

| Field | What it holds |
|-|-|
| `lasting.labels` | Each node's cluster, or none if it's noise. |
| `lasting.count` | How many clusters there are. They're numbered from 0, in order of their lowest nodes. |
| `lasting.clusters` | Each one's `members`, in order, and its `start`, `end` and `score`. |
| `lasting.noise` | The nodes that are in no cluster, in order. |

The call fails with the first of these cases of `LastingProblem` that applies:
1. `:least_size_too_small`, if that's below 2.
2. `:bad_resolution`, unless that's a finite number above 0.
3. `:negative_weight(link)`, with the position of the forest's lightest link, and of the first
   listed among equals. Minus infinity is negative, and minus zero isn't.

### How the clusters are chosen
Weights are read as distances. One below the resolution counts as the resolution, and an infinite
one as absent. A weight's *closeness* is the resolution divided by it. Think of cutting at every
threshold from the resolution upward, so that links of equal weight act together. Call a cluster
*large* if it has the least size or more.
- A *candidate* starts where a large cluster forms out of small ones, or where large ones join. It
  stays the same candidate while it takes in only small ones. It ends where it joins another large
  one, or else at infinity, whose closeness is 0.
- Its members are the nodes that it has before its end. Each adds to its *score* the closeness at
  which it entered, minus that of the end.
- Working upward, a candidate replaces those chosen inside it if its score is at least the sum of
  theirs, so it always wins an exact tie. A score that falls short by less than one part in 10^14
  may count as tied too. One that's too small for a float is given as 0, which never affects the
  choice.
- There's an exception for a lone part. If exactly one candidate never ends, it's chosen only when
  there's no other candidate at all.

### Choosing the two settings
**The least size** is the fewest items that you'd call a group, and it matters most. Start at about
a fifth of the smallest group that you expect. If it's too low, groups shatter into chance knots of
a few items. If it's too high, real groups are merged or become noise.

**The resolution** is the smallest distance that means anything in your data, such as the precision
of your measurements or the step that they were rounded to. If it's too fine, a heap of duplicates
can outscore the group that it's in. If it's too coarse, groups that are within it of each other
become one. If you have no duplicates, start with your lightest weight. Anything finer gives the
same clusters and only scales the scores, so compare scores only at the same resolution.

**Data that's really one group can be split, with no warning.** Suppose that only one connected part
of your network has the least size or more. If two separate knots of that size form inside it, you
get clusters from inside it, and never the part itself, however well it scores. So one clump of 900
points, with a least size of 90, gave two clusters and 551 points of noise. That's the exception for
a lone part, so an unconnected group elsewhere can change the answer, if it has the least size. A
chain of four nodes with weights 1, 1.1 and 1 gives two pairs by itself, and one cluster of four
beside a separate pair.

A forest can be asked many times, without its links. So try halving and doubling each setting, and
trust an answer that holds steady. This demo has five clumps of 100 points among 60 strays. Least
sizes of 2, 10, 20, 80 and 150 give it 160, 6, 5, 5 and 2 clusters.

    stet build demo/strays/main.stet -o tmp/strays && tmp/strays

## Trimming clusters
A lasting cluster keeps every stray that it takes in before it meets another large one, so its edge
can be loose. `trimmed_clusters` finds the same clusters as `lasting_clusters`, and then makes noise
of the members that entered each one last. Its trim is a whole percentage from 0 to 50.

```stet
import local/forest { Link }

fn main() {
  // A tight group of three, a node near it, and a stray.
  found = forest.connect(5, [
    Link { from: 0, to: 1, weight: 1.0 },
    Link { from: 1, to: 2, weight: 1.0 },
    Link { from: 2, to: 3, weight: 2.0 },
    Link { from: 3, to: 4, weight: 16.0 },
  ])

  lasting = found.lasting_clusters(3, 1.0)
  Console.print("{lasting.clusters[0].members}")  // [0, 1, 2, 3, 4]

  // Each cluster may lose up to 20 percent of its members.
  trimmed = found.trimmed_clusters(3, 1.0, 20)
  Console.print("{trimmed.clusters[0].members}")  // [0, 1, 2, 3]
  Console.print("{trimmed.noise}")  // [4]
}
```

- Each cluster keeps its `start`, `end` and `score`. They're numbered by the lowest nodes that they
  keep, so a cluster's number may change.
- Each loses at most that percentage of its size, rounded down. A trim of 0 changes nothing.
- Members that entered at the same weight stay unless they can all go. If they stay, so do all that
  entered before them. So a cluster always keeps those that it started with, and if many weights
  are equal or below the resolution, it may lose few members or none.
- A trim outside 0 to 50 fails with `BadTrim`, unless one of the three problems above applies.
  That's a failure of its own, and not a fourth case of `LastingProblem`.

### Choosing a trim
Start at about the share of your items that you think are strays. A trim can't tell a stray from a
group's own outer members, so it costs some of those too. In the demo, trims of 0, 5, 10 and 20
leave 30, 23, 5 and 2 strays in clusters, and make noise of 0, 9, 24 and 72 of the 500 other points.

## Speed
These times are from a virtual machine with four 2 GHz cores and AVX-512, where they vary by a
quarter from run to run. `bench/load` connects three networks, and for each reads the links and
their total, makes five cuts, and lists the members of one. The peak is 2.3 GB, of which 1.6 GB is
the input.

| Network | `connect` | Links and total | Five cuts | Members |
|-|-:|-:|-:|-:|
| 10 million shuffled items, with 10 links each | 1.3 s | 0.02 s | 0.22 s | 0.05 s |
| A grid of 25 million sites, with many ties | 1.0 s | 0.04 s | 0.42 s | 0.12 s |
| Every pair of 14,000 points in 20 clumps | 0.11 s | under 1 ms | under 1 ms | under 1 ms |

    stet build bench/load/main.stet -o tmp/load && tmp/load

The next times are for `connect`, with its history, on 10 million nodes and 100 million links. The
plain Kruskal's algorithm beside it uses the standard library's sort and union-find, and makes no
history.

| Network | 4 threads | 1 thread | Kruskal, 1 thread |
|-|-:|-:|-:|
| `scattered`: random ends | 1.1 s | 3.7 s | 15 s |
| `mesh`: neighbors on a grid | 1.0 s | 3.5 s | 15 s |
| `dense_core`: most links among a few nodes | 2.0 s | 6.2 s | 13 s |

    stet build bench/main.stet -o tmp/bench && tmp/bench scattered 10000000 100000000

Add `check` to that to time Kruskal's algorithm too, and compare all the answers. That takes 7 GB.

Besides the input, allow up to about 50 bytes for each link, 30 for each node, even one with no
link, and 50 MB for each thread. A network of 100 million nodes and 700 million links took 18 s and
18 GB.

On 10 million nodes, `lasting_clusters` takes 0.9 to 1.4 s for `scattered`, and 0.8 s for a
hierarchy that's five million candidates deep. Allow it up to about 100 bytes for each node, with
its answer. `trimmed_clusters` takes up to about twice as long, in about as much memory. The slowest
case that's been measured is a sparse `scattered` with a least size of 2, whose 2.4 million clusters
take 3 s, or 4.5 s with a trim.

## How it works
In each round every group picks its cheapest outgoing link (core/picking.stet), groups merge by
pointer jumping (core/merging.stet), and threads discard the links that have become internal
(core/edges.stet). There are no locks or atomics. To follow a call, start at core/connecting.stet.
- **In a dense network** the rounds run on the lightest links first, so most of the others are
  discarded without being copied (core/boruvka.stet, core/scanning.stet).
- **In a local network,** such as a map whose links are listed site by site, each thread first runs
  rounds on a range of nodes by itself, which is its *tile* (core/tiling.stet, core/tile.stet).
- **The history** is sorted on all threads, and replayed on one as it's sorted (core/runs.stet,
  core/waves.stet). In a local network, each thread has already replayed most of its range's merges
  (core/tile_replay.stet).
- **Lasting clusters** take one pass up the history to score the candidates (core/candidates.stet),
  and one down it to find their members (core/lasting.stet). Both run on one thread. Choices are
  made with extra digits, and without the resolution (core/merit.stet).
- **A trim** takes one more pass up, to find the merge at which each cluster has enough members
  (core/trimming.stet), and the same pass down again.

## Changing the code
Work against `stet test`, and run `stet prove` when the change works. From an empty cache that takes
a few minutes. `stet doc FILE --code` prints a file without its proofs. A `ProofOnly` parameter or
field is only there for them, and costs nothing.

The laws are in proved.stet and forest.stet. Their words are defined in core/joining.stet,
core/history.stet, core/lasting.stet and core/trimming.stet.

Importing the package doesn't redo its proofs. `stet prove deps` does, in about two minutes on four
cores, and so does a claim of your own that relies on them.

Make a function with a `proved require` `internal`, and never `pub`, or every program that imports
the package has to redo these proofs. test/importer.sh checks that.

A proof can pass here and fail for an importer, which assumes less and has no proofs/found. So run
slow/relying.sh after you change proved code or prune its proofs. The gate doesn't run it.

| To see why | Read |
|-|-|
| Each round only chooses links that the forest needs | core/progress.stet |
| Merges that are replayed out of order are true | core/timeline.stet |
| One module keeps its claims | Its file in core/proofs |
| The laws follow from the claims of `connect` and `cut` | proofs/laws.stet |

Most modules have their tests beside them. These others cover the package as a whole, and
`stet test --scripts` runs the scripts too.

| Test | What it checks |
|-|-|
| tests/whole.tests, tests/far.tests | Histories and cuts are the plain versions', however the work is divided. So are histories whose links are spread past position 65,536. |
| tests/lasting_rules.tests | On up to 60 nodes, lasting clusters and trims are the plain version's, in any order of the links. On up to 30, no other choice scores more. On up to 10,000, finer resolutions agree. |
| tests/exact_scores.tests | On up to 60 nodes, each choice and score agrees with exact arithmetic, from the least float to the greatest. |
| test/threads.sh, test/refusals.sh | Nine shapes of network get the same answers on any number of threads, and bad links get the same refusal. |
| test/large.sh, test/deep.sh | Ten million nodes get the plain forest, and known lasting clusters, trims and exact ties. |
| test/load.sh | The answers for `bench/load` are those of an earlier, simpler version. |
