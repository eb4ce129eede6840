import system { FakeDisk }
import ./helpers { Fake, stat_line }

with Fs, Disk, FileInfo, FileControl = FakeDisk.new()

test "a real stat line is read" {
  line = "1929 (cat) R 1923 1923 1427 0 -1 4194304 100 0 0 0 0 0 0 0 20 0 1 0 3857 3133440 389 0\n"
  expect parse_stat(line)
    == Stat { id: 1929, name: "cat".bytes, state: :runnable, parent: 1923, started: 3857 }
}

test "a name can't pass for a state" (noise: List<u8>) {
  name = concat([each("", ") R 1 ", "(\n) D"), noise])
  line = concat(["5 (", name, stat_line(5, "", "S").trim_prefix("5 (")])
  expect parse_stat(line) == Stat { id: 5, name, state: :resting, parent: 1, started: 100 }
}

test "a stat line that's cut short is refused" {
  expect parse_stat(each("", "5", "5 (a", "5 (a)", "5 (a) R 1 2 3")) is none
}

test "the three figures are read exactly" {
  Fs.files["/proc/loadavg"] = "112.07 0.10 0.00 1/153 1926\n".bytes
  expect load() == [112.07, 0.10, 0.00]
}

test "the runnable threads are read from beside the figures" {
  Fs.files["/proc/loadavg"] = "112.07 0.10 0.00 41/153 1926\n".bytes
  expect runnable_threads() == 41
}

test "impossible figures are refused" {
  Fs.files["/proc/loadavg"] =
    each("", "1.00 2.00", "-1.00 0 0", "4194304.01 0 0", "4294967295.00 0 0", "a b c").bytes
  expect load() fails Unrecognized { .. }
}

test "a part of /proc/loadavg that's missing only fails the read that needs it" {
  Fs.files["/proc/loadavg"] = "1.00 2.00 3.00\n".bytes
  expect load() == [1, 2, 3]
  expect runnable_threads() fails Unrecognized { path: "/proc/loadavg" }
  expect last_id() fails Unrecognized { path: "/proc/loadavg" }
}

test "a read that's refused at once isn't made again" {
  Fs.files["/proc/loadavg"] = "0.00 0.00 0.00 1/153 1926\n".bytes
  Fs.read.answer_next(:failed(:busy))
  expect load() fails io.Error { reason: :busy, .. }
}

test "each thread has its own state, even if the first has ended" {
  Fake { id: 10, name: "exams", states: "ZRDSITtXP" }.install(edit Fs.files)
  Fs.files["/proc/uptime"] = []
  expect process_ids() == [10]
  var pace = Pace.new(1)
  oldest_first = thread_states(10, edit pace).reversed()
  expect oldest_first[..3] == [:ended, :runnable, :uninterruptible]
  expect oldest_first[3..] == [:resting, :resting, :resting, :resting, :ended, :resting]
}

test "a zombie is living if another thread was, even one that ended before it could be read" {
  zombie = parse_stat(stat_line(10, "exams", "Z", threads: 2)) else panic("it's a stat line")
  expect zombie.is_living([:ended, :resting]) and zombie.is_living([:ended])
  expect not zombie.is_living([:ended, :ended])
}

test "a zombie whose threads can't be read is living if it has more than one" {
  threads = each(1, 2)
  zombie = parse_stat(stat_line(10, "exams", "Z", threads: threads)) else panic("it's a stat line")
  expect zombie.is_living(none) == (threads == 2)
}

test "the newest threads come first, even after the ids have wrapped around" {
  Fake { id: 98, name: "exams", states: "SSSSS" }.install(edit Fs.files)
  Fs.files["/proc/loadavg"] = "0.00 0.00 0.00 1/153 100\n".bytes
  expect thread_ids(98) == [100, 99, 98, 102, 101]
}

test "a process that has ended isn't an error" {
  expect process(10) is none
  var pace = Pace.new(1)
  expect thread_states(10, edit pace).is_empty()

  Fs.read.answer_next(:failed(:other))
  expect process(10) is none
}

test "a read of a process that times out is made once more" {
  Fake { id: 10, name: "exams", states: "R" }.install(edit Fs.files)
  Fs.read.answer_next(:timed_out)
  expect process(10) is not none

  for _ in 0..2 { Fs.read.answer_next(:timed_out) }
  expect process(10) fails io.Error { reason: :busy, .. }
}

test "a process that can't be read isn't taken to have ended" {
  Fake { id: 10, name: "exams", states: "R" }.install(edit Fs.files)
  Fs.denied = ["/proc/10/stat"]
  expect process(10) fails io.Error { reason: :denied, .. }
}

test "units are read from either of systemd's hierarchies" {
  Fs.files["/proc/10/cgroup"] = each(
    "0::/system.slice/a:b.service\n",
    "4:memory:/other.service\n1:name=systemd:/system.slice/a:b.service\n0::/\n",
  ).bytes
  expect units(10) == ["system.slice", "a:b.service"]
  expect units(11).is_empty()
}
