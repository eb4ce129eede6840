// Turns a watch into the text that the user reads.
import unicode
import ./average { Figure, Load, Span }
import ./breakdown { Breakdown }
import ./forecast
import ./notes
import ./sampler { Sample }
import ./selection { Selection, Top }
import ./services { Service }
import ./summary { Summary }
import ./timing { time_of, updates_in }
import ./verdict { Cpus, Verdict }
import ./watch { Watch }

pub const legend = """
  Load is a fading average of the number of threads in two states. Runnable ones
  are using a CPU or queuing for one. Uninterruptible ones are waiting, often for
  a disk, and use no CPU. The ongoing activity is the services' threads in the
  last 30s, plus that column's remainder if it's positive. Fading memory is how
  far a figure is above that activity. Forecasts head for it, less the threads
  of the service that stops.

  A report's verdict is the first of these that fits:
  - short of CPU: your services want more CPUs than there are, so work queues,
    and the machine's own count of threads is above the CPUs too.
  - unexplained: threads outside your services may be using up the CPUs, or the
    counts disagree or are estimates. If it lasts, name more services.
  - waiting: only waiting threads take the load above the CPUs. Check the disks.
  - fading memory: the 1 min figure is above the CPUs, but its cause has passed.
  - calm: neither the activity nor the 1 min figure is above the CPUs.


  """

fn signed(load: Load) -> Text {
  if load > 0 { "+{load}" } else { load.text() }
}

fn length(updates: Size) -> Text {
  seconds = time_of(updates).seconds()
  "{seconds / 60}m{(seconds % 60).zero_pad(2)}s"
}

fn row(label: Str, state: Str, columns: [Breakdown], cell: fn(Breakdown) -> Text) -> List<Text> {
  var cells: List<Text> = [label, state]
  cells + columns.map(cell)
}

// The services that aren't shown share two rows, unless the columns add up without them.
fn other_rows(selection: Selection, columns: [Breakdown]) -> List<List<Text>> {
  proved require every column in columns { selection.is_of(column.shares.size) }

  if not columns.any(column => selection.hides_load(column)) { return [] }

  label = "Other services"
  [
    row(label, "runnable", columns, part => selection.others(part).runnable.text()),
    row(label, "uninterruptible", columns, part => selection.others(part).uninterruptible.text()),
  ]
}

// The rows that add up to the machine's load, and then that load.
fn breakdown_rows(labels: [Text], selection: Selection, columns: [Breakdown]) -> List<List<Text>> {
  proved require every column in columns { selection.is_of(column.shares.size) }

  var rows = List<List<Text>>()
  for at in selection.shown {
    label = labels[at]
    rows.push(row(label, "runnable", columns, column => column.shares[at].runnable.text()))
    rows.push(
      row(label, "uninterruptible", columns, column => column.shares[at].uninterruptible.text())
    )
  }

  rows.append(other_rows(selection, columns))
  rows.push(row("Before watching", "unknown", columns, column => column.unknown.text()))
  rows.push(row("Remainder", "unexplained", columns, column => signed(column.remainder)))
  rows.push(row("Machine's load", "", columns, column => column.total.text()))
  rows
}

fn contributions(labels: [Text], selection: Selection, watch: Watch) -> Text {
  proved require watch.is_sampled() and labels.size == watch.service_count
  proved require selection.is_of(labels.size)

  var headings: List<Text> = ["Service", "Threads", "now", "last 30s"]
  var columns: List<Breakdown> = [watch.now(), watch.last_30s()]
  var memory: List<Text> = ["  of which", "fading memory", "", ""]
  for span in Span.all {
    headings.push("{span.minutes} min")
    columns.push(watch.average(span))
    memory.push(watch.memory(span).text())
  }

  var rows: List<List<Text>> = [headings]
  rows.append(breakdown_rows(labels, selection, columns))
  rows.push(memory)
  unicode.format_table(rows, [:left, :left, :right, :right, :right, :right, :right])
}

table Horizon     | heading: Str | ahead: Duration {
  now             | "now"        | 0s
  half_a_minute   | "in 30s"     | 30s
  one_minute      | "in 1m"      | 1m
  two_minutes     | "in 2m"      | 2m
  five_minutes    | "in 5m"      | 5m
  fifteen_minutes | "in 15m"     | 15m
}

fn horizon_row(label: Str, cell: fn(Horizon) -> Text) -> List<Text> {
  var cells: List<Text> = [label]
  cells + Horizon.all.map(cell)
}

fn forecast_row(
  label: Str,
  load: Figure,
  last_30s: Breakdown,
  stopped: Size?,
  span: Span,
) -> List<Text> {
  proved require forecast.is_activity(last_30s) and forecast.can_stop(last_30s, stopped)

  horizon_row(
    label,
    horizon => forecast.figure_after(load, last_30s, stopped, span, updates_in(horizon.ahead))
      .text(),
  )
}

fn forecasts(labels: [Text], selection: Selection, watch: Watch, span: Span) -> Text {
  proved require watch.is_sampled() and labels.size == watch.service_count
  proved require selection.is_of(labels.size)

  // Every forecast starts from the chosen figure and the "last 30s" column.
  claim before forecast.figure_after(from, activity, _, fading_as, _) {
    from == watch.load[Int(span)] and activity == watch.last_30s() and fading_as == span
  }

  load = watch.load[Int(span)]
  last_30s = watch.last_30s()
  var rows: List<List<Text>> = [
    horizon_row("The {span.minutes} min figure", horizon => horizon.heading),
    forecast_row("if nothing stops", load, last_30s, none, span),
  ]

  for at in selection.shown {
    rows.push(forecast_row("if {labels[at]} stops", load, last_30s, at, span))
  }

  unicode.format_table(rows, [:left, :right, :right, :right, :right, :right, :right])
}

pub fn render(
  time: Str,
  services: [Service],
  watch: Watch,
  sample: Sample,
  forecast_span: Span,
  cpus: Cpus,
  top: Top?,
) -> Text {
  proved require watch.is_sampled() and services.size == watch.service_count

  // The busiest go by the "1 min" column, whatever is forecast.
  claim before Selection.busiest(column, count) {
    column == watch.average(:one_minute) and top == count
  }

  labels = services.map(service => service.label)
  selection = match top {
    some(count) => Selection.busiest(watch.average(:one_minute), count)
    none => Selection.everything(labels.size)
  }

  heading = "{time}, after watching for {length(watch.updates)}"
  sections: List<Text> = [
    "{heading}\nVerdict for {cpus.with_noun("CPU")}: {watch.verdict(cpus).label}\n",
    contributions(labels, selection, watch),
    forecasts(labels, selection, watch, forecast_span),
    notes.for_report(services, watch, sample),
  ]

  sections.filter(section => not section.is_empty()).join("\n") + "\n"
}

fn verdict_times(summary: Summary) -> Text {
  var rows: List<List<Text>> = [["Verdict", "time", "longest", "from"]]
  for verdict in Verdict.all {
    tally = summary.tallies[Int(verdict)]
    var cells: List<Text> = [verdict.label, length(tally.samples)]
    if tally.samples > 0 {
      cells.append([length(tally.longest.samples), tally.longest.from])
    }

    rows.push(cells)
  }

  rows.push(["missed", length(summary.missed)])
  unicode.format_table(rows, [:left, :right, :right, :left])
}

pub fn render_summary(services: [Service], summary: Summary) -> Text {
  proved require services.size == summary.totals.size

  peak = summary.peak else return "Summary: no sample was taken.\n"
  var rows: List<List<Text>> = [["Service", "Threads", "mean", "peak"]]
  labels = services.map(service => service.label)
  every_service = Selection.everything(labels.size)
  rows.append(breakdown_rows(labels, every_service, [summary.mean(), peak.column]))
  sections: List<Text> = [
    "Summary of {length(summary.updates)} on {summary.cpus.with_noun("CPU")}\n",
    unicode.format_table(rows, [:left, :left, :right, :right]),
    "The 1 min figure peaked at {peak.time}.\n",
    verdict_times(summary),
    notes.for_summary(services, summary),
  ]

  sections.filter(section => not section.is_empty()).join("\n")
}
