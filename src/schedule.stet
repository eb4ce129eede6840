// Decides which samples are reported, and when there have been enough reports.
import ./timing { time_of, update_period }

pub type Interval = Duration
  where it >= update_period and it.round_down(update_period) == it, "has to be a multiple of 5s"

pub type ReportCount = Int where it >= 1

// The last of the `reports` so far came after `reported_at` updates.
pub type Schedule {
  interval: Interval,
  count: ReportCount?,
  reports: Size = 0,
  reported_at: Size = 0,
}

// With no count, it never finishes.
pub fn Schedule.new(interval: Interval, count: ReportCount?) -> Schedule {
  Schedule { interval, count }
}

pub fn Schedule.is_finished(self) -> Bool { @reports == @count }

// Whether to report a sample that's taken this many updates into the watch.
pub fn Schedule.is_due(self, updates: Size) -> Bool { time_of(updates - @reported_at) >= @interval }

pub fn Schedule.count_report(edit self, updates: Size) {
  @reports += 1
  @reported_at = updates
}
