// Keeps which services and picks have had a living process, in one sample or in a whole watch.
import ./proc { Stat }
import ./services { Processes, Roster }

// `has_own` says for each service whether any process went to it. `matched` has each pick, as
// typed, that matched a process, whichever service that went to.
pub data Found { has_own: List<Bool>, matched: Set<Text> = Set() }

pub fn Found.nothing(service_count: Size) -> Found {
  Found { has_own: List.filled(service_count, false) }
}

// Whether `matched` has every pick that matches the process.
pub spec fn Found.has_picks_of(
  self,
  roster: Roster,
  process: Stat,
  units: [Text],
  processes: Processes,
) -> Bool {
  every service in roster.services {
    every pick in service.picks {
      not roster.is_picked(process, units, pick, processes) or @matched.has(pick.typed)
    }
  }
}

// Records a living process, for its owner and for each pick that matches it.
pub fn Found.mark(
  edit self,
  roster: Roster,
  owner: Size,
  process: Stat,
  units: [Text],
  processes: Processes,
) {
  require owner < @has_own.size

  claim @has_own.size == (old @has_own).size
  claim every at, had in old @has_own { @has_own[at] == (had or at == owner) }
  claim @has_picks_of(roster, process, units, processes)
  claim every typed in old @matched { @matched.has(typed) }
  claim every typed in @matched {
    (old @matched).has(typed) or any service in roster.services {
      any pick in service.picks {
        pick.typed == typed and roster.is_picked(process, units, pick, processes)
      }
    }
  }

  @has_own[owner] = true
  for service in roster.services {
    for pick in service.picks {
      if not @matched.has(pick.typed) and roster.is_picked(process, units, pick, processes) {
        @matched.add(pick.typed)
      }
    }
  }
}

pub fn Found.add_all(edit self, other: Found) {
  claim every typed: Text {
    @matched.has(typed) == ((old @matched).has(typed) or other.matched.has(typed))
  }

  for at, edit has_own in @has_own { has_own = has_own or other.has_own[at] }
  @matched.add_all(other.matched)
}
