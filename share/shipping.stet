// What follows from a shipping date. `today` is the date in UTC.
import time { Date }

// Otherwise a team could list a new part, and pass on a statement that has since expired.
pub fn are_parts_locked(ships_on: Date, today: Date) -> Bool { ships_on < today }

pub const locked_advice = "The parts are locked, since the shipping date has passed. To change them, the team must first set a new shipping date."

// A key to sort by, which puts the most urgent date first.
pub fn urgency(ships_on: Date, today: Date) -> (Bool, Int) {
  (ships_on < today, time.days_between(today, ships_on).abs())
}

// Those yet to ship come first, soonest first. Those that have gone by follow, most recent first.
pub proof fn urgent_dates_lead(early: Date, late: Date, today: Date) {
  require early < late
  claim if today <= early {
    urgency(early, today) < urgency(late, today)
  } else {
    urgency(late, today) < urgency(early, today)
  }
}
