// Times on the user's clock, as runs, histories and timetables all have them.

import ./plans { Event, max_total }

// This leaves room in 64 bits to add any of a plan's bounds.
pub const max_time = 2 * max_total

pub type Time = Int where 0 <= it <= max_time

// When each event happened, or none if it hasn't yet.
pub type Times = SideTable<Event, Time?>
