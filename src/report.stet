// Turns a watch into the text that the user reads.
import printf
import unicode
import ./average { Figure, Load, Span }
import ./breakdown { Breakdown }
import ./forecast
import ./sampler { Sample }
import ./verdict { Cpus }
import ./watch { Watch }

pub const legend = """
  Load is a fading average of the number of threads in two states. Runnable ones
  are using a CPU or queuing for one. Uninterruptible ones are waiting, often for
  a disk, and use no CPU. The ongoing activity is the services' threads in the
  last 30s, plus that column's remainder if it's positive. Fading memory is how
  far a figure is above that activity. Forecasts head for it, less the threads
  of the service that stops.

  A report's verdict is the first of these that fits:
  - short of CPU: your services want more CPUs than there are, so work queues.
  - unexplained: threads outside your services may be using up the CPUs, or the
    machine's count is an estimate. If it lasts, name more services.
  - waiting: only waiting threads take the load above the CPUs. Check the disks.
  - fading memory: the 1 min figure is above the CPUs, but its cause has passed.
  - calm: neither the activity nor the 1 min figure is above the CPUs.


  """

fn signed(load: Load) -> Text {
  if load > 0 { "+{load}" } else { load.text() }
}

fn row(label: Str, state: Str, columns: [Breakdown], cell: fn(Breakdown) -> Text) -> List<Text> {
  var cells: List<Text> = [label, state]
  cells + columns.map(cell)
}

fn contributions(labels: [Text], watch: Watch) -> Text {
  proved require watch.is_sampled() and labels.size == watch.service_count

  var headings: List<Text> = ["Service", "Threads", "now", "last 30s"]
  var columns: List<Breakdown> = [watch.now(), watch.lately()]
  var memory: List<Text> = ["  of which", "fading memory", "", ""]
  for span in Span.all {
    headings.push("{span.minutes} min")
    columns.push(watch.average(span))
    memory.push(watch.memory(span).text())
  }

  var rows: List<List<Text>> = [headings]
  for at, label in labels {
    rows.push(row(label, "runnable", columns, column => column.shares[at].runnable.text()))
    rows.push(
      row(label, "uninterruptible", columns, column => column.shares[at].uninterruptible.text())
    )
  }

  rows.push(row("Before watching", "unknown", columns, column => column.unknown.text()))
  rows.push(row("Remainder", "unexplained", columns, column => signed(column.remainder)))
  rows.push(row("Machine's load", "", columns, column => column.total.text()))
  rows.push(memory)
  unicode.format_table(rows, [:left, :left, :right, :right, :right, :right, :right])
}

table Horizon     | heading: Str | updates: Size {
  now             | "now"        | 0
  half_a_minute   | "in 30s"     | 6
  one_minute      | "in 1m"      | 12
  two_minutes     | "in 2m"      | 24
  five_minutes    | "in 5m"      | 60
  fifteen_minutes | "in 15m"     | 180
}

fn horizon_row(label: Str, cell: fn(Horizon) -> Text) -> List<Text> {
  var cells: List<Text> = [label]
  cells + Horizon.all.map(cell)
}

fn forecast_row(
  label: Str,
  load: Figure,
  lately: Breakdown,
  stopped: Size?,
  span: Span,
) -> List<Text> {
  proved require forecast.is_activity(lately) and forecast.can_stop(lately, stopped)

  horizon_row(
    label,
    horizon => forecast.figure_after(load, lately, stopped, span, horizon.updates).text(),
  )
}

fn forecasts(labels: [Text], watch: Watch, span: Span) -> Text {
  proved require watch.is_sampled() and labels.size == watch.service_count

  // Every forecast starts from the chosen figure and the "last 30s" column.
  claim before forecast.figure_after(from, activity, _, fading_as, _) {
    from == watch.load[Int(span)] and activity == watch.lately() and fading_as == span
  }

  load = watch.load[Int(span)]
  lately = watch.lately()
  var rows: List<List<Text>> = [
    horizon_row("The {span.minutes} min figure", horizon => horizon.heading),
    forecast_row("if nothing stops", load, lately, none, span),
  ]

  for at, label in labels {
    rows.push(forecast_row("if {label} stops", load, lately, at, span))
  }

  unicode.format_table(rows, [:left, :right, :right, :right, :right, :right, :right])
}

// Says what the watch couldn't see, so that a zero isn't taken for an idle service.
fn blind_spots(labels: [Text], watch: Watch, sample: Sample) -> Text {
  var notes = ""
  for at, label in labels {
    name = printf.replace_control_chars(label)
    match sample.presence[at] {
      :present => {}
      :under_earlier => {
        notes.add("Note: every process that {name} picks is counted under an earlier service.\n")
      }
      :missing => notes.add("Note: no process was found for {name}.\n")
    }
  }

  if sample.unreadable > 0 {
    processes = sample.unreadable.with_noun("process", "processes")
    notes.add("Note: {processes} couldn't be read, so any load there is in the remainder.\n")
  }

  if watch.missed > 0 {
    samples = watch.missed.with_noun("sample", "samples")
    notes.add("Note: the watch has missed {samples}, so any load then went to the remainder.\n")
  }

  if watch.has_estimate() {
    notes.add("Note: the watch was held up, so ")
    notes.add("the machine's recent threads and the forecasts are estimates.\n")
  }

  notes
}

pub fn render(
  time: Str,
  labels: [Text],
  watch: Watch,
  sample: Sample,
  forecast_span: Span,
  cpus: Cpus,
) -> Text {
  proved require watch.is_sampled() and labels.size == watch.service_count

  seconds = watch.updates * 5
  heading = "{time}, after watching for {seconds / 60}m{(seconds % 60).zero_pad(2)}s"
  sections: List<Text> = [
    "{heading}\nVerdict for {cpus.with_noun("CPU")}: {watch.verdict(cpus).label}\n",
    contributions(labels, watch),
    forecasts(labels, watch, forecast_span),
    blind_spots(labels, watch, sample),
  ]

  sections.filter(section => not section.is_empty()).join("\n") + "\n"
}
