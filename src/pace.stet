// Keeps a sample from causing the load that it counts. A thread that wakes while this program is
// running may have to queue for the same CPU, and is runnable for as long as it does. Reading 1,000
// threads without a break can leave ten times as many queuing as there would have been.

// Little can queue in this long, and a rest of about the same length lets it run.
const longest_run = 50us
const rest = 50us

// On an overloaded machine, each rest sends this program to the back of a long queue, so samples
// would be missed, and it adds little to that queue anyway. So there's no rest if more threads than
// this are runnable, nor after one that took longer than this.
const most_runnable = 100
const longest_rest = 50ms

// Rests make reading about three times as slow, so there are none after this much of a sample.
const time_for_rests = 1s

// This many of a process's newest threads are read straight after the listing. Any that serves a
// single request could end during a rest.
const urgent_threads = 8

// One sample's progress. This program hasn't slept since `running_since`.
pub type Pace { running_since: MonotonicTime, rests_until: MonotonicTime }

// `runnable` is how many threads on the whole machine want a CPU as the sample begins.
pub fn Pace.new(runnable: Int) -> Pace {
  now = Clock.monotonic()
  time = if runnable > most_runnable { 0s } else { time_for_rests }
  Pace { running_since: now, rests_until: now + time }
}

// Call this before listing a process's threads.
pub fn Pace.before_listing(edit self) { @give_way() }

// Call this before reading each of them. `position` is 0 for the newest.
pub fn Pace.before_thread(edit self, position: Size) {
  if position >= urgent_threads { @give_way() }
}

// Lets any threads that are queuing behind this program run, if it's time to.
fn Pace.give_way(edit self) {
  now = Clock.monotonic()
  if now >= @rests_until or now - @running_since < longest_run { return }

  // If a signal cuts this short, it cuts the sample short too.
  _ = Timer.sleep(rest)
  @running_since = Clock.monotonic()
  if @running_since - now > longest_rest { @rests_until = now }
}
