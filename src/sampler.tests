import system { FakeDisk }
import ./helpers { Fake }

with Fs, Disk, FileInfo, FileControl = FakeDisk.new()
with Process = unix.FakeProcess.new()

fn run(id: Int, name: Str, states: Str) { Fake { id, name, states }.install(edit Fs.files) }
fn sample_of(arguments: [Text]) -> Sample { sample(enroll(services.parse(arguments))) }

test "threads are added up across a service's processes" {
  run(100, "exams", "SRRDS")
  run(200, "exams", "DDI")
  run(300, "web", "SSS")
  run(400, "other", "RD")
  expect sample_of(["exams", "web", "mail"]) == Sample {
    counts: [Count { runnable: 2, uninterruptible: 3 }, Count {}, Count {}],
    is_present: [true, true, false],
  }
}

test "a process that's picked several times counts once" {
  run(100, "exams", "RD")
  expect sample_of(["a=exams,ex*,pid:100", "b=exams"]).counts
    == [Count { runnable: 1, uninterruptible: 1 }, Count {}]
}

test "it doesn't count itself" {
  run(Process.pid(), "whyload", "R")
  expect sample_of(["*"]).counts == [Count {}]
}

test "a process that can't be read is reported, and the others still count" {
  run(100, "exams", "R")
  run(200, "exams", "D")
  Fs.denied = [each("/proc/100/stat", "/proc/100/task", "/proc/100/task/100/stat")]
  expect sample_of(["exams"])
    == Sample { counts: [Count { uninterruptible: 1 }], is_present: [true], unreadable: 1 }
}

test "a process or a thread that ends during the sample is left out" {
  run(100, "exams", "RR")
  run(200, "exams", "DD")
  Fs.files.swap_remove("/proc/100/stat")
  Fs.files.swap_remove("/proc/200/task/201/stat")
  Fs.files["/proc/200/task/201/comm"] = []
  expect sample_of(["exams"])
    == Sample { counts: [Count { uninterruptible: 1 }], is_present: [true] }
}

test "a unit picks the processes inside it, whatever their names" {
  for (id, unit) in [
    (100, "exams.service"),
    (200, "exams.service/workers"),
    (300, "exams2.service"),
  ] {
    run(id, "python3", "R")
    Fs.files["/proc/{id}/cgroup"] = "0::/system.slice/{unit}\n".bytes
  }

  expect sample_of([each("unit:exams", "unit:exams.service"), "unit:system.slice"]).counts
    == [Count { runnable: 2 }, Count { runnable: 1 }]
}

type Name = php | php_fpm | db
type Letter = r | d | s | i | t | z
type Slot = Int where 0 <= it < 5
type Choice = name(Name) | starts_with_php | family(Slot) | unit(Name)
type Letters = List<Letter> where 1 <= it.size <= 6
type Choices = List<Choice> where 1 <= it.size <= 2
type Chosen = List<Choices> where 1 <= it.size <= 3

// A process that's at some slot of a small machine. Its parent counts only if it's in an earlier
// slot, so that the family tree has no loops.
data Drawn { name: Name, unit: Name, parent: Slot, threads: Letters, is_locked: Bool }

fn id_at(slot: Slot) -> Int { 1000 + 100 * slot }

fn Choice.argument(self) -> Text {
  match self {
    :name(name) => name.name
    :starts_with_php => "php*"
    :family(slot) => "pid:{id_at(slot)}"
    :unit(unit) => "unit:{unit.name}"
  }
}

fn Choice.picks(self, machine: [Drawn], slot: Slot) -> Bool {
  drawn = machine[slot]
  match self {
    :name(name) => drawn.name == name
    :starts_with_php => drawn.name != :db
    :family(head) => slot == head or (drawn.parent < slot and @picks(machine, drawn.parent))
    :unit(unit) => drawn.unit == unit
  }
}

test "it agrees with a plain count, however the picks overlap" (
  machine: [Drawn; 5],
  chosen: Chosen,
) {
  var expected = Sample {
    counts: List.filled(chosen.size, Count {}),
    is_present: List.filled(chosen.size, false),
  }

  for slot, drawn in machine {
    id = id_at(slot)
    states = drawn.threads.map(letter => letter.name.upper_ascii()).join("")
    parent = if drawn.parent < slot { id_at(drawn.parent) } else { 1 }
    Fake { id, name: drawn.name.name, states, parent }.install(edit Fs.files)
    Fs.files["/proc/{id}/cgroup"] = "0::/system.slice/{drawn.unit.name}.service\n".bytes
    if drawn.is_locked { Fs.denied.push("/proc/{id}/task") }

    owner =
      chosen.find_where(choices => choices.any(choice => choice.picks(machine, slot))) else continue
    expected.is_present[owner] = true
    if drawn.is_locked {
      expected.unreadable += 1
    } else {
      expected.counts[owner].runnable += states.count("R")
      expected.counts[owner].uninterruptible += states.count("D")
    }
  }

  arguments = List.filled_by(
    chosen.size,
    at => "s{at}=" + chosen[at].map(choice => choice.argument()).join(","),
  )
  expect sample_of(arguments) == expected
}

test "a process whose files make no sense is unreadable, and the others still count" {
  run(100, "exams", "R")
  run(200, "exams", "D")
  Fs.files[each("/proc/100/stat", "/proc/100/task/100/stat")] = each("", "100 (exams) R").bytes
  expect sample_of(["exams"])
    == Sample { counts: [Count { uninterruptible: 1 }], is_present: [true], unreadable: 1 }
}
