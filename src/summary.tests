import ./average { Figures, max_threads }
import ./ledger { Count }

type Few = Int where 0 <= it <= 3

// One or more updates. The numbers are small, so that there are ties and every verdict comes up.
data Step { skipped: Few?, is_late: Bool, load: Few, seen: [(Few, Few, Bool); 2], unreadable: Few }

// What a report of one sample would show.
data Shown { time: Text, verdict: Verdict, now: Breakdown, average: Breakdown }

// Returns the summary of these steps, and what was shown at each update.
fn play(steps: [Step], cpus: Cpus) -> (Summary, List<Shown?>) {
  var watch = Watch.new(2, [1, 1, 1]), summary = Summary.new(2, cpus), shown = List<Shown?>()
  for step in steps {
    load: Figures = [average.Load.units(step.load * 100), 0, 0]
    if step.skipped is some(updates) and step.is_late {
      watch.skip(updates, load)
      summary.skip(updates)
      shown.grow_by(updates, none)
      continue
    }

    sample = Sample {
      counts: step.seen.map(((r, d, _)) => Count { runnable: r, uninterruptible: d }),
      found: Found { has_own: step.seen.map(((_, _, has_own)) => has_own) },
      unreadable: step.unreadable,
    }

    watch.record(if step.is_late { 2 } else { 1 }, load, sample.counts, step.is_late)
    time = "update {watch.updates}"
    summary.record(watch, sample, time)
    if step.is_late { shown.push(none) }
    shown.push(Shown {
      time,
      verdict: watch.verdict(cpus),
      now: watch.now(),
      average: watch.average(:one_minute),
    })
  }

  (summary, shown)
}

test "each verdict has its samples, and the earliest of its longest spells" (
  steps: List<Step>,
  cpus: Few,
) {
  (summary, shown) = play(steps, cpus + 1)
  expect summary.updates == shown.size
  expect summary.missed == shown.count(report => report is none)
  for verdict in Verdict.all {
    has_it = shown.map(report => report?.verdict == verdict)
    var longest = 0, from = ""
    for start in 0..shown.size {
      length = has_it[start..].find(false) else shown.size - start
      if length > longest {
        longest = length
        from = "update {start + 1}"
      }
    }

    tally = summary.tallies[Int(verdict)]
    expect tally.samples == has_it.count(it_has => it_has)
    expect (tally.longest.samples, tally.longest.from) == (longest, from)
  }
}

test "the peak is the first sample with the highest figure" (steps: List<Step>) {
  (summary, shown) = play(steps, 4)
  reports = shown.filter_map(report => report)
  highest = reports.map(report => report.average.total).max()
  first = reports.first_where(report => report.average.total == highest)
  expect summary.peak == first.map(report => Peak { time: report.time, column: report.average })
}

test "the means are those of the samples, with a half rounded up" (steps: List<Step>) {
  (summary, shown) = play(steps, 4)
  columns = shown.filter_map(report => report?.now)
  if columns.is_empty() { return }

  mean = summary.mean()
  expect mean.unknown == 0
  expect mean.total.units == nearest(columns.map(column => column.total.units))
  for at, share in mean.shares {
    expect share.runnable.units == nearest(columns.map(column => column.shares[at].runnable.units))
    expect share.uninterruptible.units
      == nearest(columns.map(column => column.shares[at].uninterruptible.units))
  }
}

fn nearest(hundredths: [Int]) -> Int {
  (2 * hundredths.sum() + hundredths.size) / (2 * hundredths.size)
}

test "it counts samples for its notes, and not processes or reports" (steps: List<Step>) {
  (summary, _) = play(steps, 4)
  sampled = steps.filter(step => step.skipped is none or not step.is_late)
  expect summary.estimated == sampled.count(step => step.is_late)
  expect summary.incomplete == sampled.count(step => step.unreadable > 0)
  expect summary.found.has_own == List.filled_by(2, at => sampled.any(step => step.seen[at].2))
}

test "ten years of the most threads that Linux allows have a mean" {
  samples = 10 * 365 * 24 * 720
  expect rounded(mean_level(max_threads * samples, samples)) == 4_194_304
}
