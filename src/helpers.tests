import ./average { Figure, Figures, Load }

// A model of the kernel's own arithmetic, in 2048ths of a thread. It shares no code with the
// program.
pub data Kernel { averages: [Int; 3] = [0, 0, 0] }

pub fn Kernel.update(edit self, threads: Int) {
  active = threads * 2048
  for at, kept in [1884, 2014, 2037] {
    var next = @averages[at] * kept + active * (2048 - kept)
    if active >= @averages[at] { next += 2047 }
    @averages[at] = next / 2048
  }
}

fn displayed(fixed: Int) -> Figure { Load.units((fixed + 2048 / 200) * 100 / 2048) }

pub fn Kernel.figures(self) -> Figures {
  [displayed(@averages[0]), displayed(@averages[1]), displayed(@averages[2])]
}
