// Takes one look at the threads of the services' processes.
import unix
import ./average { max_threads }
import ./found { Found }
import ./ledger { Count }
import ./pace { Pace }
import ./proc { Stat, State }
import ./services { Processes, Roster, Service }

// `counts` has an item for each service. `unreadable` is how many processes couldn't be read, any
// of which may belong to a service.
pub data Sample { counts: List<Count>, found: Found, unreadable: Size = 0 }

fn add_threads(count: Count, states: [State]) -> Count {
  require max(count.runnable, count.uninterruptible) + states.size <= max_threads

  // Every thread counts separately, and one that's resting adds nothing.
  claim result.runnable == count.runnable + states.count(state => state is :runnable)
  claim result.uninterruptible
    == count.uninterruptible + states.count(state => state is :uninterruptible)

  var sum = count
  for state in states {
    match state {
      :runnable => sum.runnable += 1
      :uninterruptible => sum.uninterruptible += 1
      :resting | :ended => {}
    }
  }

  sum
}

fn newest_first(processes: Processes) -> Processes {
  proved require every id, process in processes { process.id == id }

  claim every id, process in processes { result.get(id) == process }
  claim every id, process in result { processes.get(id) == process }

  stats = processes.values().sorted_by(process => process.started).reversed()
  Map.of(stats, process => (process.id, process))
}

// Returns the processes that could be read, and how many couldn't. One that serves a single request
// may last no longer than it takes to read the others. So a second listing finds those that have
// started meanwhile, and the newest come first, to have their threads read before they end.
fn read_processes() -> (Processes, Size) {
  claim if succeeds {
    every id, process in result.0 { process.id == id }
  }

  // Each process that's listed is tried, and each that's read is kept.
  claim if succeeds {
    last proc.process_ids returned ids and every id in ids { proc.process(id) called }
  }

  claim if succeeds {
    every proc.process returned stat {
      if stat is some(process) { result.0.has(process.id) }
    }
  }

  var processes = Processes(), tried = Set<Int>(), unreadable = 0
  for round in 0..2 {
    invariant every id in tried { proc.process(id) called }
    invariant round == 0 or last proc.process_ids returned ids and every id in ids { tried.has(id) }

    ids = proc.process_ids()
    for at, id in ids {
      invariant every done in tried { proc.process(done) called }
      invariant every done in ids[..at] { tried.has(done) }

      if tried.has(id) { continue }
      tried.add(id)
      stat = proc.process(id) catch _ {
        unreadable += 1
        continue
      }

      // Its threads are found by the id in its stat file, so that's the one that mustn't repeat.
      if stat is some(process) { processes[process.id] = process }
    }
  }

  (newest_first(processes), unreadable)
}

pub fn enroll(take chosen: List<Service>) -> Roster { Roster.new(chosen, read_processes().0) }

// Returns none if they're needed and can't be read.
fn units_of(process: Stat, roster: Roster) -> List<Text>? {
  if not roster.needs_units() { return [] }
  proc.units(process.id) catch _ { none }
}

// Returns none if they can't be read.
fn states_of(process: Stat, edit pace: Pace) -> List<State>? {
  proc.thread_states(process.id, edit pace) catch _ { none }
}

fn Sample.add_process(
  edit self,
  roster: Roster,
  process: Stat,
  processes: Processes,
  edit pace: Pace,
) {
  claim @counts.size == (old @counts).size and @found.has_own.size == (old @found).has_own.size

  // It asks who owns the process, and reads its threads if anyone does, unless a read fails.
  claim @unreadable == old @unreadable + if a_read_failed() { 1 } else { 0 }
  claim if not a_read_failed() {
    any Roster.owner(asked, about, _, among) returned owner {
      identical(asked, roster)
        and about == process
        and identical(among, processes)
        and (owner is none or proc.thread_states(process.id, _) returned _)
    }
  }

  // It reads them once, and reads no others.
  claim Roster.owner.calls.size <= 1 and proc.thread_states.calls.size <= 1
  claim before proc.thread_states(id, _) {
    id == process.id and Roster.owner returned some(_) and proc.thread_states never called
  }

  claim every other: Int {
    other == process.id or proc.thread_states(other, _) never called
  }

  // They go to that service, and no other count changes.
  claim every at, count in old @counts {
    if last Roster.owner returned some(owner)
        and owner == at
        and last proc.thread_states returned states {
      @counts[at].runnable == count.runnable + states.count(state => state is :runnable)
        and @counts[at].uninterruptible
          == count.uninterruptible + states.count(state => state is :uninterruptible)
    } else {
      @counts[at] == count
    }
  }

  claim @counts.sum(count => count.runnable)
    == (old @counts).sum(count => count.runnable) + threads_read(:runnable)
  claim @counts.sum(count => count.uninterruptible)
    == (old @counts).sum(count => count.uninterruptible) + threads_read(:uninterruptible)

  // If it's living, a pick that matches it by name or id isn't left out, whatever can't be read.
  claim if was_seen_living(process) { @found.has_picks_of(roster, process, [], processes) }
  claim every typed in (old @found).matched { @found.matched.has(typed) }

  // A zombie with no other thread is no process.
  claim if process.threads <= 1 and not was_seen_living(process) { @found == old @found }

  // Without its units, nobody knows whose its threads are. But a service that picks it by name or
  // id isn't missing, so it's taken to be in no unit.
  units = units_of(process, roster)
  known_units = units else []
  owner = roster.owner(process, known_units, processes) else {
    if units is none { @unreadable += 1 }
    return
  }

  states = if units is none { none } else { states_of(process, edit pace) }
  if process.is_living(states) { @found.mark(roster, owner, process, known_units, processes) }
  match states {
    some(seen) => @counts[owner] = add_threads(@counts[owner], seen)
    none => @unreadable += 1
  }
}

spec fn a_read_failed() -> Bool { proc.units failed _ or proc.thread_states failed _ }

// How many of the threads that have been read so far were in this state.
spec fn threads_read(wanted: State) -> Int {
  proc.thread_states.calls.sum(call => (call.result else []).count(state => state == wanted))
}

// Whether the process, or any of its threads that have been read so far, hadn't ended.
spec fn was_seen_living(process: Stat) -> Bool {
  process.state is not :ended or any proc.thread_states(id, _) returned states {
    id == process.id and states.any(state => state is not :ended)
  }
}

pub fn sample(roster: Roster) -> Sample {
  claim if succeeds {
    result.counts.size == roster.services.size and result.found.has_own.size == roster.services.size
  }

  // Every process is considered, with this roster, apart from this program.
  claim if succeeds {
    any read_processes returned listed {
      every id, process in listed.0 {
        Process.pid returned id or Sample.add_process(process: process) called
      }
    }
  }

  claim before Sample.add_process(_, given, _, among, _) {
    identical(given, roster) and last read_processes returned listed and identical(among, listed.0)
  }

  // No process has its threads read twice, and this program's own aren't read at all.
  claim before proc.thread_states(id, _) { proc.thread_states(id, _) never called }
  claim before proc.thread_states(id, _) {
    any Process.pid returned own { id != own }
  }

  // The services together have exactly the threads that were read.
  claim if succeeds {
    result.counts.sum(count => count.runnable) == threads_read(:runnable)
      and result.counts.sum(count => count.uninterruptible) == threads_read(:uninterruptible)
  }

  // No pick is left out if it matches, by name or id, a living process that was read.
  claim if succeeds {
    any read_processes returned listed {
      every id, process in listed.0 {
        Process.pid returned id
          or not was_seen_living(process)
          or result.found.has_picks_of(roster, process, [], listed.0)
      }
    }
  }

  // No process can make it fail, by ending or by being unreadable.
  claim succeeds or proc.runnable_threads failed _ or proc.process_ids failed _

  var pace = Pace.new(proc.runnable_threads())
  (processes, unreadable) = read_processes()
  var seen = Sample {
    counts: List.filled(roster.services.size, Count {}),
    found: Found.nothing(roster.services.size),
    unreadable,
  }

  for id, process in processes {
    invariant every later: Int {
      not _rest.has(later) or proc.thread_states(later, _) never called
    }

    invariant every done, other in processes {
      _rest.has(done) or Process.pid returned done or Sample.add_process(process: other) called
    }

    invariant every done, other in processes {
      _rest.has(done)
        or Process.pid returned done
        or not was_seen_living(other)
        or seen.found.has_picks_of(roster, other, [], processes)
    }

    invariant seen.counts.sum(count => count.runnable) == threads_read(:runnable)
    invariant seen.counts.sum(count => count.uninterruptible) == threads_read(:uninterruptible)

    // This program is always running when it looks at itself.
    if id == Process.pid() { continue }

    seen.add_process(roster, process, processes, edit pace)
  }

  seen
}
