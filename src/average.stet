// The kernel's fading average (kernel/sched/loadavg.c). Every five seconds it keeps most of the old
// figure, and makes up the rest from the number of threads that are active at that instant.

// Linux can't have more threads than this (PID_MAX_LIMIT).
pub const max_threads = 4_194_304

// The kernel counts in 2048ths of a thread, and its rounding can move the 15-minute figure by 0.09.
// That would be repeated for each service, so these averages count in millionths.
pub const one_thread = 1_000_000
const one_hundredth = one_thread / 100

// Figures that have each been rounded up can add up to more threads than there are, though never to
// more than twice as many.
pub const max_figure = 2 * max_threads

pub type Threads = Int where 0 <= it <= max_threads
pub type Level = Int where 0 <= it <= max_figure * one_thread

// A number of threads as it's displayed. A remainder can be negative, but the kernel's figure
// can't.
pub type Load = Decimal(2)
pub type Figure = Load where 0 <= it.units <= max_figure * 100

// `kept` is how many 2048ths of the old figure an update keeps: EXP_1, EXP_5 and EXP_15.
pub table Span    | minutes: Int | kept: Int {
  one_minute      | 1            | 1884
  five_minutes    | 5            | 2014
  fifteen_minutes | 15           | 2037
}

pub fn Span.lasting(minutes: Int) -> Span? { Span.all.first_where(span => span.minutes == minutes) }

// One value for each Span, in order.
pub type Figures = [Figure; 3]

pub fn level_of(figure: Figure) -> Level {
  claim result == figure.units * 10_000

  figure.units * one_hundredth
}

pub fn rounded(level: Level) -> Figure {
  claim (result.units * 10_000 - level).abs() <= 5_000

  Load.units((level + one_hundredth / 2) / one_hundredth)
}

// The mean of `count` numbers of threads that add up to `total`.
pub fn mean_level(total: Size, count: Size) -> Level {
  // It's displayed as the nearest hundredth.
  claim 2 * (rounded(result).units * count - 100 * total).abs() <= count

  Level(i128(total) * one_thread / count)
}

// Returns the level after one update. Like the kernel, it rounds toward the target, so that a
// steady target is reached in the end.
pub fn step(level: Level, target: Level, span: Span) -> Level {
  // It's the kernel's formula, to within a millionth of a thread.
  claim (result * 2048 - (level * span.kept + target * (2048 - span.kept))).abs() < 2048

  // It never overshoots, and never gets stuck.
  claim min(level, target) <= result <= max(level, target)
  claim level == target or result != level

  weighted = level * span.kept + target * (2048 - span.kept)
  if target >= level { (weighted + 2047) / 2048 } else { weighted / 2048 }
}

// Returns the level after several updates with the same target.
pub fn after(level: Level, target: Level, span: Span, updates: Size) -> Level {
  claim result == stepped(level, target, span, updates)
  claim min(level, target) <= result <= max(level, target)

  var current = level
  for done in 0..updates {
    invariant current == stepped(level, target, span, done)

    current = step(current, target, span)
  }

  current
}

pub spec fn stepped(level: Level, target: Level, span: Span, updates: Int) -> Level {
  claim min(level, target) <= result <= max(level, target)

  if updates <= 0 {
    level
  } else {
    step(stepped(level, target, span, updates - 1), target, span)
  }
}

// What's left of the gap to the target is (kept / 2048)^updates of it, to within a millionth of a
// thread for each update.
pub proof fn fades_exponentially(level: Level, target: Level, span: Span, updates: Size) {
  spec whole = Int(2048).power(updates)
  spec left = stepped(level, target, span, updates) - target
  claim (left * whole - (level - target) * span.kept.power(updates)).abs() <= updates * whole

  if updates > 0 { fades_exponentially(level, target, span, updates - 1) }
}

// After the span's own 1, 5 or 15 minutes, 36% to 38% of the gap is left, give or take a millionth
// of a thread for each of up to 180 updates.
pub proof fn a_span_leaves_a_third(level: Level, target: Level, span: Span) {
  spec gap = (level - target).abs()
  spec left = (stepped(level, target, span, 12 * span.minutes) - target).abs()
  claim 36 * gap - 18_000 <= 100 * left <= 38 * gap + 18_000

  updates = 12 * span.minutes
  fades_exponentially(level, target, span, updates)
  kept_over_a_span(span)
  scaled_gap(
    level - target,
    stepped(level, target, span, updates) - target,
    span.kept.power(updates),
    Int(2048).power(updates),
    updates,
  )
}

proof fn kept_over_a_span(span: Span) {
  spec whole = Int(2048).power(12 * span.minutes)
  claim 36 * whole <= 100 * span.kept.power(12 * span.minutes) <= 38 * whole
}

// Divides the bound of `fades_exponentially` by `whole`.
proof fn scaled_gap(gap: Int, left: Int, kept: Int, whole: Int, error: Int) {
  require whole > 0, 36 * whole <= 100 * kept <= 38 * whole
  require (left * whole - gap * kept).abs() <= error * whole

  claim 36 * gap.abs() - 100 * error <= 100 * left.abs() <= 38 * gap.abs() + 100 * error
}
