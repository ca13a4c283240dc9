// Why no other plan fills more records than sharing does. None of this is compiled.
//
// Call a donor dead if a failed search reached it. The dead donors are used up, so no plan fills
// more records from them. And every record that a live donor would do for is filled by a live one,
// unless its donor was chosen, and then every plan agrees. So no plan fills more from those either.

part of hotdeck

spec fn picked_count(picks: [Pick?]) -> Int { picks.count(held => held is not none) }

// The plan has the chosen picks, and no more of a donor's uses than they left.
spec fn is_within(plan: [Size?], chosen: [Pick?], uses_left: [Size]) -> Bool {
  plan.size == chosen.size
    and (every at in 0..plan.size {
      if chosen[at] is some(pick) { plan[at] == some(pick.donor) }
    })
    and every donor in 0..uses_left.size {
      times_named(plan, donor) <= times_picked(chosen, donor) + uses_left[donor]
    }
}

spec fn is_dead_below(is_dead: [Bool], donor: Int, end: Int) -> Bool {
  donor < end and is_dead.get(donor) == true
}

spec fn planned_from_dead(plan: [Size?], is_dead: [Bool], end: Int) -> Int {
  plan.count(given => given is some(donor) and is_dead_below(is_dead, donor, end))
}

spec fn picked_from_dead(picks: [Pick?], is_dead: [Bool], end: Int) -> Int {
  picks.count(held => held is some(pick) and is_dead_below(is_dead, pick.donor, end))
}

proof fn fills_the_most(
  shares: Shares,
  is_dead: [Bool],
  plan: [Size?],
  distance: pure fn([Value?], [Value]) -> F64?,
  is_valid: pure fn([Value]) -> Bool,
) {
  spec records = shares.records
  spec groupings = shares.pool.groupings()

  require shares.is_dead_end(is_dead, records.size, distance, is_valid)
  require would_all_do(records, groupings, plan, distance, is_valid)
  require every at in 0..records.size {
    if shares.is_chosen[at] {
      shares.picks[at] is some(pick) and plan[at] == some(pick.donor)
    }
  }

  require every donor in 0..records.size {
    times_named(plan, donor) <= shares.uses_left[donor] + times_picked(shares.picks, donor)
  }

  claim planned_count(plan) <= picked_count(shares.picks)

  prove every at in 0..records.size {
    if plan[at] is some(donor) {
      donor < records.size and any level in 0..groupings.size {
        offer_at(records, groupings, at, level, donor, distance, is_valid) is not none
      }
    }
  }

  no_more_from_dead(plan, shares.picks, is_dead, is_dead.size)
  no_more_from_live(plan, shares.picks, is_dead)
}

proof fn no_more_from_dead(plan: [Size?], picks: [Pick?], is_dead: [Bool], end: Int) {
  require 0 <= end <= is_dead.size
  require every donor in 0..is_dead.size {
    if is_dead[donor] { times_named(plan, donor) <= times_picked(picks, donor) }
  }

  claim planned_from_dead(plan, is_dead, end) <= picked_from_dead(picks, is_dead, end)

  if end > 0 {
    donor = end - 1
    no_more_from_dead(plan, picks, is_dead, donor)

    // Each side grows by this donor's uses, if it's dead.
    prove planned_from_dead(plan, is_dead, end)
      == planned_from_dead(plan, is_dead, donor)
        + if is_dead[donor] { times_named(plan, donor) } else { 0 }
    prove picked_from_dead(picks, is_dead, end)
      == picked_from_dead(picks, is_dead, donor)
        + if is_dead[donor] { times_picked(picks, donor) } else { 0 }
  }
}

proof fn no_more_from_live(plan: [Size?], picks: [Pick?], is_dead: [Bool]) {
  require plan.size == picks.size
  require every at in 0..plan.size {
    if plan[at] is some(donor) and is_dead.get(donor) != true {
      picks[at] is some(pick) and is_dead.get(pick.donor) != true
    }
  }

  claim planned_count(plan) - planned_from_dead(plan, is_dead, is_dead.size)
    <= picked_count(picks) - picked_from_dead(picks, is_dead, is_dead.size)

  if plan.size > 0 {
    no_more_from_live(plan[..plan.size - 1], picks[..picks.size - 1], is_dead)
  }
}
