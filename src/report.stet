// Turns a watch into the text that the user reads.
import unicode
import ./average { Load, Span }
import ./breakdown { Breakdown }
import ./watch { Watch }

fn signed(load: Load) -> Text {
  if load > 0 { "+{load}" } else { load.text() }
}

fn row(label: Str, state: Str, columns: [Breakdown], cell: fn(Breakdown) -> Text) -> List<Text> {
  var cells: List<Text> = [label, state]
  cells + columns.map(cell)
}

fn contributions(labels: [Text], watch: Watch) -> Text {
  var headings: List<Text> = ["Service", "Threads", "now", "last 30s"]
  var columns: List<Breakdown> = [watch.now(), watch.lately()]
  var memory: List<Text> = ["  of which", "fading memory", "", ""]
  for span in Span.all {
    headings.push("{span.minutes} min")
    columns.push(watch.average(span))
    memory.push(watch.memory(span).text())
  }

  var rows: List<List<Text>> = [headings]
  for at, label in labels {
    rows.push(row(label, "runnable", columns, column => column.shares[at].runnable.text()))
    rows.push(
      row(label, "uninterruptible", columns, column => column.shares[at].uninterruptible.text())
    )
  }

  rows.push(row("Before watching", "unknown", columns, column => column.unknown.text()))
  rows.push(row("Remainder", "unexplained", columns, column => signed(column.remainder)))
  rows.push(row("Machine's load", "", columns, column => column.total.text()))
  rows.push(memory)
  unicode.format_table(rows, [:left, :left, :right, :right, :right, :right, :right])
}

pub fn render(time: Str, labels: [Text], watch: Watch) -> Text {
  seconds = watch.updates * 5
  title = "{time}, after watching for {seconds / 60}m{(seconds % 60).zero_pad(2)}s"
  "{title}\n\n{contributions(labels, watch)}\n"
}
