import ./calendar { Leap, SmallCalendar, sample, written_out }
import ./cycle { Cycle }

fn with_cycle(cycle: Cycle) -> Calendar {
  Calendar { months: [30, 20], extra_days: Leap { cycle, after: 0, days: 1 } }
}

test "a calendar never parts from itself" { expect first_parting(sample, sample) is none }

test "a month that's too short parts on its missing day" {
  expect first_parting(sample, Calendar { ..sample, months: [31, 25, 23] }) == 56
}

test "an extra day in the wrong month parts at once, though the year's length is right" {
  cycle = Cycle { period: 4 }
  late = Calendar { months: [30, 20], extra_days: Leap { cycle, after: 1, days: 1 } }
  expect first_parting(with_cycle(cycle), late) == 3 * 50 + 30
}

test "the rarest exception is found" {
  plain = with_cycle(Cycle { period: 3, skip: 9 })
  kept = with_cycle(Cycle { period: 3, skip: 9, keep: 9999 })
  expect first_parting(plain, kept) == 9998 * 50 + (3332 - 1110) + 30
}

test "it's the first difference between the two when they're written out" (
  one: SmallCalendar,
  other: SmallCalendar,
) {
  // With the same months, only the leap rules can tell them apart.
  for rival in [other, SmallCalendar { ..other, months: one.months }] {
    (dates, rival_dates) = (written_out(one.build(), 40), written_out(rival.build(), 40))
    days = List.filled_by(min(dates.size, rival_dates.size), day => day)
    expect first_parting(one.build(), rival.build())
      == days.first_where(day => dates[day] != rival_dates[day])
  }
}
