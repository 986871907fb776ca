// What follows from the rule for one thread.
part of grip

// A strand between two binding crossings holds by its own two ends.
pub proof fn between_binding(strands: [Bool], grips: [Grip], i: Int) {
  require follow_the_rule(strands, grips)
  require 1 <= i < grips.size and grips[i - 1].binds and grips[i].binds
  claim strands[i] == (grips[i - 1].level != grips[i].level)

  place_among_binding(grips, i - 1)
  place_among_binding(grips, i)
}

proof fn place_among_binding(grips: [Grip], i: Int) {
  require 0 <= i < grips.size and grips[i].binds
  claim grips.filter(each => each.binds).get(grips[..i].count(each => each.binds)) == grips[i]
  claim grips[..i + 1].count(each => each.binds) == grips[..i].count(each => each.binds) + 1
}

// Something holds just if the thread is bound both over and under.
pub proof fn something_holds(strands: [Bool], grips: [Grip]) {
  require follow_the_rule(strands, grips)
  claim strands.has(true)
    == (grips.has(Grip { level: :over, binds: true })
      and grips.has(Grip { level: :under, binds: true }))

  binding = grips.filter(each => each.binds)
  prove every length in 1..binding.size {
    if binding[length - 1].level != binding[length].level { strands.has(true) }
  } by {
    has_a_strand(grips, length)
  }
}

proof fn has_a_strand(grips: [Grip], length: Int) {
  require 0 <= length <= grips.count(each => each.binds)
  claim any i in 0..=grips.size { grips[..i].count(each => each.binds) == length }

  if length < grips.count(each => each.binds) { has_a_strand(grips[..grips.size - 1], length) }
}
