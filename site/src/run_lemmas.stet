// These proofs show that counting runs gives the same verdict as the step-by-step argument.
import ./argument { falls_at, stands }
import ./calendar { Calendar, Spot, lane_count, max_days, reaches }
import ./runs { best_onward, dead_end, run_from }
import ./way_lemmas { joins_up }

// A date survives just when more dates lie on a run from it than the class has steps.
pub proof fn survives_by_run(calendar: Calendar, date: Spot, steps: Int) {
  require steps >= 0
  claim stands(calendar, date, steps)
    == (calendar.is_possible(date) and run_from(calendar, date) > steps)
  decreases steps

  ends_unless_dead(calendar, date)
  if steps == 0 or not calendar.is_possible(date) {
    if steps > 0 { survives_by_run(calendar, date, steps - 1) }
    return
  }

  prove every spot: Spot {
    stands(calendar, spot, steps - 1)
      == (calendar.is_possible(spot) and run_from(calendar, spot) > steps - 1)
  } by {
    survives_by_run(calendar, spot, steps - 1)
  }

  prove every later: Spot {
    if calendar.leads_to(date, later) and run_from(calendar, later) >= 0 {
      run_from(calendar, date) > run_from(calendar, later)
    }
  } by {
    runs_shrink(calendar, date, later)
  }

  if run_from(calendar, date) > steps {
    later = next_date(calendar, next_on_run(calendar, date))
    joins_up(calendar, calendar.first_spot(), date, later)

    // The next date on its longest run outlasts the earlier steps, and so shields it from this one.
    prove calendar.leads_to(date, later) and stands(calendar, later, steps - 1)
  }
}

// The number of dates on the longest run from a date is the step at which it falls.
pub proof fn falls_at_its_run(calendar: Calendar, date: Spot) {
  require calendar.is_possible(date)
  claim falls_at(calendar, date, run_from(calendar, date))

  // It survives one step fewer than its run, and not that many.
  survives_by_run(calendar, date, run_from(calendar, date) - 1)
  survives_by_run(calendar, date, run_from(calendar, date))
}

// Some date survives just when the longest run of all has more dates than the class has steps.
pub proof fn any_survives_by_run(calendar: Calendar, steps: Int) {
  require steps >= 0
  claim (any date: Spot { stands(calendar, date, steps) })
    == (run_from(calendar, calendar.first_spot()) > steps)

  first = calendar.first_spot()
  prove every date: Spot {
    if stands(calendar, date, steps) { run_from(calendar, first) > steps }
  } by {
    survives_by_run(calendar, date, steps)
    runs_shrink(calendar, first, date)
  }

  if run_from(calendar, first) > steps {
    date = next_date(calendar, first)
    ends_unless_dead(calendar, date)
    survives_by_run(calendar, date, steps)

    // The first date on the longest run is one that survives.
    prove stands(calendar, date, steps)
  }
}

// This is the next day's spot on a longest run from `spot`.
spec fn next_on_run(calendar: Calendar, spot: Spot) -> Spot {
  require spot.day < calendar.days - 1 and run_from(calendar, spot) != dead_end
  claim result.day == spot.day + 1 and calendar.is_open(spot.day, spot.lane, result.lane)
  claim run_from(calendar, result) == best_onward(calendar, spot, lane_count)

  Spot { day: spot.day + 1, lane: best_lane(calendar, spot, lane_count) }
}

spec fn best_lane(calendar: Calendar, spot: Spot, lanes: Int) -> Int {
  require spot.day < calendar.days - 1 and 0 <= lanes <= lane_count
  require best_onward(calendar, spot, lanes) != dead_end
  claim 0 <= result < lanes and calendar.is_open(spot.day, spot.lane, result)
  claim run_from(calendar, Spot { day: spot.day + 1, lane: result })
    == best_onward(calendar, spot, lanes)
  decreases lanes

  if best_onward(calendar, spot, lanes - 1) == best_onward(calendar, spot, lanes) {
    best_lane(calendar, spot, lanes - 1)
  } else {
    lanes - 1
  }
}

// This is the first date on a longest run from `spot`.
spec fn next_date(calendar: Calendar, spot: Spot) -> Spot {
  require run_from(calendar, spot) > 0
  claim calendar.cell(result) == :date and reaches(calendar, spot, result)
  claim run_from(calendar, result) == run_from(calendar, spot)
  decreases max_days - spot.day

  if calendar.cell(spot) == :date { spot } else { next_date(calendar, next_on_run(calendar, spot)) }
}

pub proof fn ends_unless_dead(calendar: Calendar, spot: Spot) {
  claim (run_from(calendar, spot) != dead_end) == reaches(calendar, spot, calendar.last_spot())
  decreases max_days - spot.day

  if spot.day >= calendar.days - 1 { return }
  prove every lane in 0..lane_count {
    next = Spot { day: spot.day + 1, lane }
    (run_from(calendar, next) != dead_end) == reaches(calendar, next, calendar.last_spot())
  } by {
    ends_unless_dead(calendar, Spot { day: spot.day + 1, lane })
  }
}

// A run from an earlier spot is at least as long, and is longer if that spot is a date.
proof fn runs_shrink(calendar: Calendar, spot: Spot, later: Spot) {
  claim if reaches(calendar, spot, later) and run_from(calendar, later) != dead_end {
    run_from(calendar, spot) >= run_from(calendar, later)
      and if spot != later and calendar.cell(spot) == :date {
        run_from(calendar, spot) > run_from(calendar, later)
      }
  }

  decreases max_days - spot.day

  if spot.day >= later.day or later.day >= calendar.days { return }
  prove every lane in 0..lane_count {
    next = Spot { day: spot.day + 1, lane }
    if reaches(calendar, next, later) and run_from(calendar, later) != dead_end {
      run_from(calendar, next) >= run_from(calendar, later)
    }
  } by {
    runs_shrink(calendar, Spot { day: spot.day + 1, lane }, later)
  }
}
