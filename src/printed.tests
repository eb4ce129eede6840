// Reads the program's output as a user would. It shares no code with the program, and panics if a
// report or a summary has a part that it doesn't know.
import time

// `state` is the "Threads" cell, if the row has one.
pub data Row { name: Text, state: Text, cells: List<Text> }

pub data Table { headings: List<Text>, rows: List<Row> }

// `seconds` is how long it has been watching, and `cpus` is a phrase such as "4 CPUs".
pub data PrintedReport {
  time: Text,
  seconds: Int,
  cpus: Text,
  verdict: Text,
  contributions: Table,
  forecasts: Table,
  notes: List<Text>,
}

pub data PrintedSummary {
  seconds: Int,
  cpus: Text,
  contributions: Table,
  peak_time: Text,
  verdicts: Table,
  notes: List<Text>,
}

pub const estimates_note =
  "the watch was held up, so the recent threads and the forecasts are estimates."

pub fn missed_note(samples: Str) -> Text {
  "the watch has missed {samples}, so any load then went to the remainder."
}

fn number_in(text: Str) -> Int { text.to_int() else panic("not a number: {text}") }

// Reads a length such as "1m05s".
pub fn seconds_in(length: Str) -> Int {
  (minutes, seconds) = either_side(between(length, "", "s"), "m")
  60 * number_in(minutes) + number_in(seconds)
}

fn either_side(text: Str, separator: Str) -> (Text, Text) {
  (before, some(rest)) = text.cut_text(separator) else panic("no \"{separator}\" in {text}")
  (before, rest)
}

fn between(text: Str, start: Str, end: Str) -> Text {
  text.strip_prefix(start)?.strip_suffix(end) else panic("not \"{start}...{end}\": {text}")
}

// Cells are at least two spaces apart.
fn cells_in(line: Str) -> List<Text> {
  var cells = List<Text>()
  for cell in line.split_text("  ") {
    if not cell.is_blank() { cells.push(cell.trim()) }
  }

  cells
}

fn Row.read(line: Str) -> Row {
  var cells = cells_in(line)
  name = cells.remove(0)
  state = if cells[0][0].is_letter() { cells.remove(0) } else { "" }
  Row { name, state, cells }
}

// The row's figures, in hundredths.
pub fn Row.numbers(self) -> List<Int> { @cells.map(cell => number_in(cell.replace(".", ""))) }

pub fn Table.read(text: Str) -> Table {
  lines = text.lines()
  Table { headings: cells_in(lines[0]), rows: lines[1..].map(line => Row.read(line)) }
}

// A label is a row's name and its state, as in "web runnable".
fn find_row(rows: [Row], label: Str) -> Row {
  rows.first_where(row => "{row.name} {row.state}".trim() == label) else panic("no row {label}")
}

// Checks that in each column, the rows above the machine's load add up to it.
pub fn Table.expect_adds_up(self) {
  machine = @rows.find_where(row => row.name == "Machine's load") else panic("no machine's load")
  parts = @rows[..machine].map(row => row.numbers())
  for column, total in @rows[machine].numbers() {
    expect parts.sum(numbers => numbers[column]) == total
  }
}

// The notes are the last section, if there are any.
fn notes_in(sections: [Str]) -> List<Text> {
  match sections {
    [] => []
    [notes] => notes.lines().map(line => between(line, "Note: ", ""))
    else => panic("there's more after the notes")
  }
}

fn sections_in(text: Str) -> List<Str> { text.trim_end().split_text("\n\n").list() }

fn report_in(sections: [Str]) -> PrintedReport {
  [heading, verdict_line] = sections[0].lines() else panic("not a heading: {sections[0]}")
  (time_of_day, length) = either_side(heading, ", after watching for ")
  (cpus, verdict) = either_side(between(verdict_line, "Verdict for ", ""), ": ")
  PrintedReport {
    time: time_of_day,
    seconds: seconds_in(length),
    cpus,
    verdict,
    contributions: Table.read(sections[1]),
    forecasts: Table.read(sections[2]),
    notes: notes_in(sections[3..]),
  }
}

// Returns each report in the output, which may also have the legend and a summary.
pub fn reports_in(output: Str) -> List<PrintedReport> {
  var reports = List<List<Str>>()
  for section in sections_in(output.trim_suffix(summary_text_in(output))) {
    if section.contains(", after watching for ") { reports.push([]) }
    if not reports.is_empty() { reports[reports.size - 1].push(section) }
  }

  reports.map(sections => report_in(sections))
}

// Returns a row of either table as its cells, with a space between them.
pub fn PrintedReport.row(self, label: Str) -> Text {
  find_row(@contributions.rows + @forecasts.rows, label).cells.join(" ")
}

// Returns just a row's "now" and "last 30s".
pub fn PrintedReport.activity(self, label: Str) -> Text {
  find_row(@contributions.rows, label).cells[..2].join(" ")
}

pub fn PrintedReport.has_estimate(self) -> Bool { @notes.has(estimates_note) }

// It's cut down to a whole second.
pub fn PrintedReport.moment(self) -> Moment {
  time.parse(between(@time, "", " UTC").replace(" ", "T") + "Z") else panic("not a time: {@time}")
}

// Returns all of the output from the start of the summary on, or nothing if there's no summary.
pub fn summary_text_in(output: Str) -> Text {
  if output.starts_with("Summary") { return output }
  (_, some(rest)) = output.cut_text("\nSummary") else return ""
  "Summary{rest}"
}

pub fn summary_in(output: Str) -> PrintedSummary {
  text = summary_text_in(output)
  sections = sections_in(text)
  (length, cpus) = either_side(between(sections[0], "Summary of ", ""), " on ")
  PrintedSummary {
    seconds: seconds_in(length),
    cpus,
    contributions: Table.read(sections[1]),
    peak_time: between(sections[2], "The 1 min figure peaked at ", "."),
    verdicts: Table.read(sections[3]),
    notes: notes_in(sections[4..]),
  }
}

// Returns a row of either table as its cells, with a space between them.
pub fn PrintedSummary.row(self, label: Str) -> Text {
  find_row(@contributions.rows + @verdicts.rows, label).cells.join(" ")
}
