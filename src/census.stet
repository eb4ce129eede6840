// Recovers how many threads the kernel counted on the whole machine, which /proc doesn't say.
import ./average { Figure, Threads, after, level_of, max_threads, one_thread }

// The effect of this many threads is a whole number of millionths, where that of one isn't.
const yardstick = 1024

pub type Updates = Size where it >= 1

// Returns the steady number of threads that would take the 1-minute figure from `before` to `now`.
// One thread moves it by 0.08 in an update, so two decimal places are enough to tell.
pub fn threads_counted(before: Figure, now: Figure, updates: Updates) -> Threads {
  rise = level_of(now) - after(level_of(before), 0, :one_minute, updates)
  yardstick_rise = after(0, yardstick * one_thread, :one_minute, updates)
  nearest = (rise * yardstick + yardstick_rise / 2).floor_div(yardstick_rise)

  // If an update went uncounted, no possible number fits, and this is the closest one.
  nearest.clamp(0, max_threads)
}

// The kernel's calc_load for the 1-minute average, which it keeps in 2048ths.
spec fn kernel_update(fixed: Int, threads: Int) -> Int {
  (fixed * 1884 + threads * 2048 * 164 + if threads * 2048 >= fixed { 2047 } else { 0 }) / 2048
}

// What /proc/loadavg shows for it, in hundredths.
spec fn kernel_display(fixed: Int) -> Int { (fixed + 10) * 100 / 2048 }

// Whatever state the kernel was in, the count at a single update is recovered exactly.
pub proof fn recovers_the_count(fixed: Size, threads: Threads, before: Figure, now: Figure) {
  require before.units == kernel_display(fixed)
  require now.units == kernel_display(kernel_update(fixed, threads))

  claim threads_counted(before, now, 1) == threads
}
