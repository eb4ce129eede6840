// Predicts a load average, supposing that whatever isn't stopped stays as busy as it is in the
// "last 30s" column.
import ./average { Figure, Level, Load, Span, after, level_of, max_figure, rounded, stepped }
import ./breakdown { Breakdown, Share }

// The threads of these services, in hundredths.
spec fn used_by(shares: [Share]) -> Int {
  shares.sum(share => share.runnable.units + share.uninterruptible.units)
}

spec fn used_by_the_rest(shares: [Share], stopped: Size?) -> Int {
  at = stopped else return used_by(shares)
  used_by(shares[..at]) + used_by(shares[at + 1..])
}

// Whether a forecast can start from this column: it has no load from before watching, and the
// services' threads fit in a figure.
pub spec fn is_activity(column: Breakdown) -> Bool {
  column.unknown == 0 and used_by(column.shares) <= max_figure * 100
}

pub spec fn can_stop(last_30s: Breakdown, stopped: Size?) -> Bool {
  if stopped is some(at) { at < last_30s.shares.size } else { true }
}

// Where a forecast should head, in hundredths.
pub spec fn heads_for(last_30s: Breakdown, stopped: Size?) -> Int {
  used_by_the_rest(last_30s.shares, stopped) + max(last_30s.remainder.units, 0)
}

// The activity that goes on if the service at position `stopped` stops, or if none does.
pub fn activity_left(last_30s: Breakdown, stopped: Size?) -> Figure {
  proved require is_activity(last_30s) and can_stop(last_30s, stopped)

  claim result.units == heads_for(last_30s, stopped)

  // A negative remainder means that the services were seen with more threads than the kernel
  // counted an instant earlier. They're no less busy for that, so it's put back.
  ongoing: Load = last_30s.total - min(last_30s.remainder, 0)
  at = stopped else return ongoing
  ongoing - last_30s.shares[at].runnable - last_30s.shares[at].uninterruptible
}

// Returns what the figure `load` will be after some updates, if that service stops now. Its past
// load doesn't vanish, but fades like any other.
pub fn figure_after(
  load: Figure,
  last_30s: Breakdown,
  stopped: Size?,
  span: Span,
  updates: Size,
) -> Figure {
  proved require is_activity(last_30s) and can_stop(last_30s, stopped)

  claim never panics

  // It's what the kernel's updates would make of the figure, if the activity that's left went on.
  spec target = heads_for(last_30s, stopped) * 10_000
  claim result == rounded(stepped(load.units * 10_000, target, span, updates))

  claim min(load, activity_left(last_30s, stopped))
    <= result
    <= max(load, activity_left(last_30s, stopped))

  // It never promises relief from the load of a service that's still running.
  claim result.units >= min(load.units, used_by_the_rest(last_30s.shares, stopped))

  rounded(after(level_of(load), level_of(activity_left(last_30s, stopped)), span, updates))
}

// How much of a figure is above the ongoing activity, and so will fade by itself.
pub fn memory(load: Figure, last_30s: Breakdown) -> Figure {
  proved require is_activity(last_30s)

  claim never panics
  claim result.units
    == max(load.units - used_by(last_30s.shares) - max(last_30s.remainder.units, 0), 0)

  max(load - activity_left(last_30s, none), 0)
}

// If nothing stops, the memory fades as any load does once its threads are gone, and the rest of
// the figure stays.
pub proof fn memory_fades(load: Figure, last_30s: Breakdown, span: Span, updates: Size) {
  require is_activity(last_30s)

  spec fading = memory(load, last_30s)
  claim if fading > 0 {
    figure_after(load, last_30s, none, span, updates)
      == load - fading + rounded(after(level_of(fading), 0, span, updates))
  }

  if fading > 0 {
    excess_fades_alone(level_of(load), level_of(load - fading), span, updates)
  }
}

proof fn excess_fades_alone(level: Level, target: Level, span: Span, updates: Size) {
  require target <= level

  claim stepped(level, target, span, updates) == target + stepped(level - target, 0, span, updates)

  if updates > 0 { excess_fades_alone(level, target, span, updates - 1) }
}

pub proof fn stopping_is_never_worse(
  load: Figure,
  last_30s: Breakdown,
  stopped: Size,
  span: Span,
  updates: Size,
) {
  require is_activity(last_30s) and can_stop(last_30s, stopped)

  claim figure_after(load, last_30s, stopped, span, updates)
    <= figure_after(load, last_30s, none, span, updates)

  lower_target_stays_lower(
    level_of(load),
    level_of(activity_left(last_30s, stopped)),
    level_of(activity_left(last_30s, none)),
    span,
    updates,
  )
}

proof fn lower_target_stays_lower(
  level: Level,
  low: Level,
  high: Level,
  span: Span,
  updates: Size,
) {
  require low <= high

  claim stepped(level, low, span, updates) <= stepped(level, high, span, updates)

  if updates > 0 {
    lower_target_stays_lower(level, low, high, span, updates - 1)
  }
}

// In the average's own span of 1, 5 or 15 minutes, a forecast covers 62% to 64% of the way, give or
// take a hundredth. That's so whether it's rising or falling.
pub proof fn covers_most_of_the_way(load: Figure, last_30s: Breakdown, stopped: Size?, span: Span) {
  require is_activity(last_30s) and can_stop(last_30s, stopped)

  spec gap = (load.units - heads_for(last_30s, stopped)).abs()
  spec moved = (load - figure_after(load, last_30s, stopped, span, 12 * span.minutes)).units.abs()
  claim 62 * gap - 100 <= 100 * moved <= 64 * gap + 100

  average.a_span_leaves_a_third(level_of(load), level_of(activity_left(last_30s, stopped)), span)
}
