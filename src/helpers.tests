import ./average { Figure, Figures, Load }

// A model of the kernel's own arithmetic, in 2048ths of a thread. It shares no code with the
// program.
pub data Kernel { averages: [Int; 3] = [0, 0, 0] }

pub fn Kernel.update(edit self, threads: Int) {
  active = threads * 2048
  for at, kept in [1884, 2014, 2037] {
    var next = @averages[at] * kept + active * (2048 - kept)
    if active >= @averages[at] { next += 2047 }
    @averages[at] = next / 2048
  }
}

fn displayed(fixed: Int) -> Figure { Load.units((fixed + 2048 / 200) * 100 / 2048) }

pub fn Kernel.figures(self) -> Figures {
  [displayed(@averages[0]), displayed(@averages[1]), displayed(@averages[2])]
}

pub fn stat_line(
  id: Int,
  name: Str,
  letter: Str,
  parent: Int = 1,
  started: Int = 100,
  threads: Size = 1,
) -> Text {
  "{id} ({name}) {letter} {parent} 7 7 0 -1 4194304 9 0 0 0 0 0 0 0 20 0 {threads} 0 {started} 3133440 389\n"
}

// A process for a fake /proc. `states` has a letter for each of its threads.
pub data Fake { id: Int, name: Text, states: Text, parent: Int = 1, started: Int = 100 }

pub fn Fake.install(self, edit files: Map<Text, List<u8>>) {
  if not files.has("/proc/loadavg") { files["/proc/loadavg"] = "0.00 0.00 0.00 1/153 1926\n".bytes }
  files.retain((path, _) => not path.starts_with("/proc/{@id}/"))
  for at in 0..@states.size {
    line = stat_line(@id + at, @name, @states[at..at + 1], @parent, @started, @states.size)
    if at == 0 { files["/proc/{@id}/stat"] = line.bytes }
    files["/proc/{@id}/task/{@id + at}/stat"] = line.bytes
  }
}
