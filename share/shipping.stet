// What follows from a shipping date. `today` is the date in UTC.
import time { Date }

// Otherwise a team could list a new part, and pass on a statement that has since expired.
pub fn are_parts_locked(ships_on: Date, today: Date) -> Bool { ships_on < today }

pub const locked_advice = "The parts are locked, since the shipping date has passed. To change them, the team must first set a new shipping date."
