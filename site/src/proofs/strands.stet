// What follows from the rule for a whole lace.
part of strands

proof fn holds_if_caught(
  strands: [Strand],
  threads: Int,
  crossings: [Placed],
  recorded: [Crossing],
  thread: Int,
) {
  require are_decided_by(strands, threads, crossings, recorded) and 0 <= thread < threads
  require is_permutation(crossings.map(each => each.crossing), recorded)
  claim strands.any(strand => strand.thread == thread and strand.holds)
    == any other: Int { other != thread and are_caught(recorded, thread, other) }

  holding = strands.filter(strand => strand.thread == thread).map(strand => strand.holds)
  grips = grips_of(thread, crossings.filter(each => is_on(each, thread)), recorded)
  grip.something_holds(holding, grips)
  prove strands.any(strand => strand.thread == thread and strand.holds) == holding.has(true)
  prove every other: Int {
    if other != thread and are_caught(recorded, thread, other) { holding.has(true) }
  } by {
    caught.is_bound_both_ways(recorded, thread, other)
  }
}

proof fn all_binding(
  strands: [Strand],
  threads: Int,
  crossings: [Placed],
  recorded: [Crossing],
  thread: Int,
) {
  require are_decided_by(strands, threads, crossings, recorded) and 0 <= thread < threads
  require is_permutation(crossings.map(each => each.crossing), recorded)
  require every each in recorded { 0 <= each.earlier() and each.later() < threads }
  require are_all_caught(recorded, threads)
  claim hold_by_their_ends(strands.filter(strand => strand.thread == thread))

  prove every each in crossings { binds(recorded, each.crossing) }

  grips = grips_of(thread, crossings.filter(each => is_on(each, thread)), recorded)
  filter_all(grips, each => each.binds)
  prove every i in 0..=grips.size { grips[..i].count(each => each.binds) == i }
}
