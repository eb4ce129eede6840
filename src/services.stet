// Says which processes make up each service.
import ./proc { Stat }

// The kernel keeps only this much of a process's name.
const kept_name_bytes = 15

// One way to choose processes. `family` is a process along with its descendants.
pub type Target = name(Text) | name_prefix(Text) | family(Int) | unit(Text)

// Picks that were typed alike match the same processes, whichever service they're in.
pub data Pick { typed: Text, target: Target }

pub data Service { label: Text, picks: List<Pick> }

pub data BadService { argument: Text, problem: Problem }

pub table Problem | message: LogLine {
  blank           | "a label or a name is missing"
  bad_id          | "pid: needs a process id, as in pid:1234"
  repeated_label  | "another service has that label"
  no_such_process | "there's no process with that id, or it can't be read"
}

BadService is Shown {
  fn text(self) -> LogLine { "{@argument}: {@problem.message}" }
}

fn parse_target(text: Str) -> Target {
  if text.is_empty() { fail Problem.blank }
  if text.strip_prefix("pid:") is some(digits) {
    id = digits.to_int() else fail Problem.bad_id
    if id < 1 { fail Problem.bad_id }
    return :family(id)
  }

  if text.strip_prefix("unit:") is some(unit) {
    if unit.is_empty() { fail Problem.blank }
    return :unit(unit)
  }

  if text.strip_suffix("*") is some(start) { :name_prefix(start) } else { :name(text) }
}

// Reads [LABEL=]PICK[,PICK...].
fn parse_service(argument: Str) -> Service {
  (label, picks) = argument.cut('=')
  if label.is_blank() { fail Problem.blank }
  Service {
    label,
    picks: (picks else argument).split(',')
      .map(typed => Pick { typed, target: parse_target(typed) }),
  }
}

pub fn parse(arguments: [Text]) -> List<Service> {
  var services = List<Service>()
  for argument in arguments {
    service = parse_service(argument) catch problem { fail BadService { argument, problem } }
    if services.any(other => other.label == service.label) {
      fail BadService { argument, problem: :repeated_label }
    }

    services.push(service)
  }

  services
}

// The machine's processes, by id.
pub type Processes = Map<Int, Stat>

// The services, and when each process that's picked by its id had started. A later process that's
// given the same id has nothing to do with the service.
pub type Roster { pub readonly services: List<Service>, start_times: Map<Int, u64> }

pub fn Roster.new(take services: List<Service>, processes: Processes) -> Roster {
  var start_times = Map<Int, u64>()
  for service in services {
    for pick in service.picks {
      :family(id) = pick.target else continue
      process = processes.get(id)
        else fail BadService { argument: "pid:{id}", problem: :no_such_process }
      start_times[id] = process.started
    }
  }

  Roster { services, start_times }
}

fn Roster.is_in_family(self, process: Stat, head: Int, processes: Processes) -> Bool {
  // Processes are read one at a time, so if ids are reused meanwhile, parents could form a loop.
  var id = process.id
  for _ in 0..processes.size {
    ancestor = processes.get(id) else return false
    if id == head { return @start_times.get(head) == ancestor.started }
    id = ancestor.parent
  }

  false
}

// Whether the kernel would have cut `name` down to `kept`.
fn is_cut_to(name: [u8], kept: [u8]) -> Bool {
  kept.size == kept_name_bytes and name.starts_with(kept)
}

pub fn Roster.is_picked(
  self,
  process: Stat,
  units: [Text],
  pick: Pick,
  processes: Processes,
) -> Bool {
  match pick.target {
    :name(name) => process.name == name.bytes or is_cut_to(name, process.name)
    :name_prefix(start) => process.name.starts_with(start) or is_cut_to(start, process.name)
    :family(head) => @is_in_family(process, head, processes)
    :unit(name) => units.any(unit => unit == name or unit.strip_suffix(".service") == name[..])
  }
}

pub fn Roster.needs_units(self) -> Bool {
  @services.any(service => service.picks.any(pick => pick.target is :unit(_)))
}

// Returns the position of the first service that picks the process, so that none is counted twice.
pub fn Roster.owner(self, process: Stat, units: [Text], processes: Processes) -> Size? {
  spec picks_it =
    @services.map(service => service.picks.any(pick => @is_picked(process, units, pick, processes)))
  claim if result is some(at) {
    at < @services.size and picks_it[at] and not picks_it[..at].has(true)
  } else {
    not picks_it.has(true)
  }

  @services.find_where(
    service => service.picks.any(pick => @is_picked(process, units, pick, processes))
  )
}
