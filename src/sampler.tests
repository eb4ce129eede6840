import system { FakeDisk }
import ./helpers { Fake }

with Fs, Disk, FileInfo, FileControl = FakeDisk.new()
with Process = unix.FakeProcess.new()

fn run(id: Int, name: Str, states: Str) { Fake { id, name, states }.install(edit Fs.files) }
fn sample_of(arguments: [Text]) -> Sample { sample(enroll(services.parse(arguments))) }

test "threads are added up across a service's processes" {
  run(100, "exams", "SRRDS")
  run(200, "exams", "DDI")
  run(300, "web", "SSS")
  run(400, "other", "RD")
  expect sample_of(["exams", "web", "mail"]) == Sample {
    counts: [Count { runnable: 2, uninterruptible: 3 }, Count {}, Count {}],
    is_present: [true, true, false],
  }
}

test "a process that's picked several times counts once" {
  run(100, "exams", "RD")
  expect sample_of(["a=exams,ex*,pid:100", "b=exams"]).counts
    == [Count { runnable: 1, uninterruptible: 1 }, Count {}]
}

test "it doesn't count itself" {
  run(Process.pid(), "whyload", "R")
  expect sample_of(["*"]).counts == [Count {}]
}

test "a process that can't be read is reported, and the others still count" {
  run(100, "exams", "R")
  run(200, "exams", "D")
  Fs.denied = [each("/proc/100/stat", "/proc/100/task", "/proc/100/task/100/stat")]
  expect sample_of(["exams"])
    == Sample { counts: [Count { uninterruptible: 1 }], is_present: [true], unreadable: 1 }
}

test "a process or a thread that ends during the sample is left out" {
  run(100, "exams", "RR")
  run(200, "exams", "DD")
  Fs.files.swap_remove("/proc/100/stat")
  Fs.files.swap_remove("/proc/200/task/201/stat")
  Fs.files["/proc/200/task/201/comm"] = []
  expect sample_of(["exams"])
    == Sample { counts: [Count { uninterruptible: 1 }], is_present: [true] }
}

test "a unit picks the processes inside it, whatever their names" {
  for (id, unit) in [
    (100, "exams.service"),
    (200, "exams.service/workers"),
    (300, "exams2.service"),
  ] {
    run(id, "python3", "R")
    Fs.files["/proc/{id}/cgroup"] = "0::/system.slice/{unit}\n".bytes
  }

  expect sample_of([each("unit:exams", "unit:exams.service"), "unit:system.slice"]).counts
    == [Count { runnable: 2 }, Count { runnable: 1 }]
}
