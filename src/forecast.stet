// Predicts a load average, supposing that whatever isn't stopped stays as busy as it's been lately.
import ./average { Figure, Level, Span, after, level_of, rounded, stepped }

// Returns what the figure `load` will be after some updates, if `stopped` of the machine's `active`
// threads stop now. Their past load doesn't vanish, but fades like any other.
pub fn figure_after(
  load: Figure,
  active: Figure,
  stopped: Figure,
  span: Span,
  updates: Size,
) -> Figure {
  claim min(load, max(active - stopped, 0)) <= result <= max(load, active - stopped)

  // A service can be seen with more threads than the kernel counted an instant earlier.
  left: Figure = max(active - stopped, 0)
  rounded(after(level_of(load), level_of(left), span, updates))
}

pub proof fn stopping_is_never_worse(
  load: Figure,
  active: Figure,
  stopped: Figure,
  span: Span,
  updates: Size,
) {
  claim figure_after(load, active, stopped, span, updates)
    <= figure_after(load, active, 0, span, updates)

  lower_target_stays_lower(
    level_of(load),
    level_of(max(active - stopped, 0)),
    level_of(active),
    span,
    updates,
  )
}

proof fn lower_target_stays_lower(
  level: Level,
  low: Level,
  high: Level,
  span: Span,
  updates: Size,
) {
  require low <= high

  claim stepped(level, low, span, updates) <= stepped(level, high, span, updates)

  if updates > 0 {
    lower_target_stays_lower(level, low, high, span, updates - 1)
  }
}
