// Turns a run's times or a timetable into plain numbers, as the slow models have them.
import contingent { Event, Time }

pub fn plain_times(times: SideTable<Event, Time?>) -> List<Int?> {
  times.items.map(time => time.map(at => Int(at)))
}

// An event that has no time counts as 0.
pub fn plain_times_or_zero(times: SideTable<Event, Time?>) -> List<Int> {
  plain_times(times).map(time => time else 0)
}
