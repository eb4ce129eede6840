// Takes one look at the threads of the services' processes.
import unix
import ./average { max_threads }
import ./ledger { Count }
import ./proc { Stat, State }
import ./services { Processes, Roster, Service }

// `counts` and `is_present` have an item for each service. `unreadable` is how many processes
// couldn't be read, any of which may belong to a service.
pub data Sample { counts: List<Count>, is_present: List<Bool>, unreadable: Size = 0 }

fn add_threads(count: Count, states: [State]) -> Count {
  require max(count.runnable, count.uninterruptible) + states.size <= max_threads

  // Every thread counts separately, and one that's resting adds nothing.
  claim result.runnable == count.runnable + states.count(state => state is :runnable)
  claim result.uninterruptible
    == count.uninterruptible + states.count(state => state is :uninterruptible)

  var sum = count
  for state in states {
    match state {
      :runnable => sum.runnable += 1
      :uninterruptible => sum.uninterruptible += 1
      :resting => {}
    }
  }

  sum
}

// Returns the processes that could be read, and how many couldn't.
fn read_processes() -> (Processes, Size) {
  var processes = Processes(), unreadable = 0
  for id in proc.process_ids() {
    found = proc.process(id) catch _ {
      unreadable += 1
      continue
    }

    if found is some(process) { processes[id] = process }
  }

  (processes, unreadable)
}

pub fn enroll(take chosen: List<Service>) -> Roster { Roster.new(chosen, read_processes().0) }

fn Sample.add_process(edit self, roster: Roster, process: Stat, processes: Processes) {
  units: List<Text> = if roster.needs_units() { proc.units(process.id) } else { [] }
  owner = roster.owner(process, units, processes) else return
  @is_present[owner] = true
  @counts[owner] = add_threads(@counts[owner], proc.thread_states(process.id))
}

pub fn sample(roster: Roster) -> Sample {
  (processes, unreadable) = read_processes()
  var seen = Sample {
    counts: List.filled(roster.services.size, Count {}),
    is_present: List.filled(roster.services.size, false),
    unreadable,
  }

  for id, process in processes {
    // This program is always running when it looks at itself.
    if id == Process.pid() { continue }

    seen.add_process(roster, process, processes) catch _ { seen.unreadable += 1 }
  }

  seen
}
