// Why the waves can start from fresh runs, and why what they leave is a history.

part of connecting

proof fn nothing_is_early(
  choice: Choice,
  batches: [List<u32>],
  splitters: Splitters,
  sorted_runs: [Run],
  entries: [u32],
) {
  spec plan = plan_for(choice, splitters, sorted_runs)

  require choice.is_sound(), runs.are_fresh_runs(sorted_runs, choice.links, batches, splitters)
  require every position: u32 { choice.chosen.has(position) == is_chosen(batches, position) }
  require entries.size == choice.node_count, every node, entry in entries { entry == node }

  claim is_start(plan, sorted_runs, entries)

  timeline.nothing_done_holds(choice, plan.model_at(0).done)
}

proof fn whole_stretch_is_history(plan: Plan, merges: [Merge]) {
  spec choice = plan.choice

  require choice.is_sound(),
    plan.is_stretch(merges, 0, plan.splitters.part_count()),
    every merge in merges { choice.is_told(merge) }

  claim is_history(choice.node_count, choice.links, merges)
  claim every position: u32 {
    positions_of(merges).has(position) == choice.chosen.has(position)
  }

  prove every at, merge in merges {
    joining.is_joining(
      links_at(choice.links, positions_of(merges[..at])),
      choice.node_count,
      link_at(choice.links, merge.link),
      merge.kept,
      merge.absorbed,
      merge.size,
    )
  } by {
    joining.same_positions_join_alike(
      choice.links,
      positions_of(merges[..at]),
      choice.before(merge.link),
      choice.node_count,
    )
  }
}
