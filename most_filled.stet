// Why no other plan fills more records than sharing does. None of this is compiled.
//
// A donor is stuck if a failed search reached it, and the rest are open. The stuck donors are used
// up, so no plan fills more records from them. And every record that an open donor would do for is
// filled by an open one, unless its donor was chosen, and then every plan agrees. So no plan fills
// more from those either.

part of hotdeck

spec fn picked_count(picks: [Pick?]) -> Int { picks.count(held => held is not none) }

// The plan has the chosen picks, and no more of a donor's uses than they left.
spec fn is_within(plan: [Size?], chosen: [Pick?], uses_left: [Size]) -> Bool {
  plan.size == chosen.size
    and (every at in 0..plan.size {
      if chosen[at] is some(pick) { plan[at] == some(pick.donor) }
    })
    and every donor in 0..uses_left.size {
      times_named(plan, donor) <= times_picked(chosen, donor) + uses_left[donor]
    }
}

spec fn is_stuck_below(marks: [Mark], donor: Int, end: Int) -> Bool {
  donor < end and marks.get(donor) is some(:stuck)
}

spec fn planned_from_stuck(plan: [Size?], marks: [Mark], end: Int) -> Int {
  plan.count(given => given is some(donor) and is_stuck_below(marks, donor, end))
}

spec fn picked_from_stuck(picks: [Pick?], marks: [Mark], end: Int) -> Int {
  picks.count(held => held is some(pick) and is_stuck_below(marks, pick.donor, end))
}

proof fn fills_the_most(
  shares: Shares,
  marks: [Mark],
  plan: [Size?],
  distance: pure fn([Value?], [Value]) -> F64?,
  is_valid: pure fn([Value]) -> Bool,
) {
  spec records = shares.records
  spec groupings = shares.pool.groupings()

  require shares.are_stuck(marks, records.size, distance, is_valid)
  require would_all_do(records, groupings, plan, distance, is_valid)
  require every at in 0..records.size {
    if shares.is_chosen[at] {
      shares.picks[at] is some(pick) and plan[at] == some(pick.donor)
    }
  }

  require every donor in 0..records.size {
    times_named(plan, donor) <= shares.uses_left[donor] + times_picked(shares.picks, donor)
  }

  claim planned_count(plan) <= picked_count(shares.picks)

  prove every at in 0..records.size {
    if plan[at] is some(donor) {
      donor < records.size and any level in 0..groupings.size {
        offer_at(records, groupings, at, level, donor, distance, is_valid) is not none
      }
    }
  }

  no_more_from_stuck(plan, shares.picks, marks, marks.size)
  no_more_from_open(plan, shares.picks, marks)
}

proof fn no_more_from_stuck(plan: [Size?], picks: [Pick?], marks: [Mark], end: Int) {
  require 0 <= end <= marks.size
  require every donor in 0..marks.size {
    if marks[donor] is :stuck { times_named(plan, donor) <= times_picked(picks, donor) }
  }

  claim planned_from_stuck(plan, marks, end) <= picked_from_stuck(picks, marks, end)

  if end > 0 {
    donor = end - 1
    no_more_from_stuck(plan, picks, marks, donor)

    // The plan's count grows by this donor's uses, if it's stuck.
    prove planned_from_stuck(plan, marks, end)
      == planned_from_stuck(plan, marks, donor)
        + if marks[donor] is :stuck { times_named(plan, donor) } else { 0 }

    // And so does sharing's.
    prove picked_from_stuck(picks, marks, end)
      == picked_from_stuck(picks, marks, donor)
        + if marks[donor] is :stuck { times_picked(picks, donor) } else { 0 }
  }
}

proof fn no_more_from_open(plan: [Size?], picks: [Pick?], marks: [Mark]) {
  require plan.size == picks.size
  require every at in 0..plan.size {
    if plan[at] is some(donor) and marks.get(donor) is not some(:stuck) {
      picks[at] is some(pick) and marks.get(pick.donor) is not some(:stuck)
    }
  }

  claim planned_count(plan) - planned_from_stuck(plan, marks, marks.size)
    <= picked_count(picks) - picked_from_stuck(picks, marks, marks.size)

  if plan.size > 0 {
    no_more_from_open(plan[..plan.size - 1], picks[..picks.size - 1], marks)
  }
}
