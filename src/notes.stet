// Says what the watch couldn't see, so that a zero isn't taken for an idle service.
import printf
import ./found { Found }
import ./sampler { Sample }
import ./services { Service }
import ./summary { Summary }
import ./watch { Watch }

// A report's notes on the services are about its latest sample, and a summary's about all of them.
type Scope = report | summary

// What a service lacks. `match_for` holds one of its picks, as it was typed.
type Lack = any_process | own_process | match_for(Text)

fn lacks(service: Service, has_own: Bool, matched: Set<Text>) -> List<Lack> {
  unmatched = service.picks.filter(pick => not matched.has(pick.typed))
  if unmatched.size == service.picks.size { return [:any_process] }

  var lacking: List<Lack> = if has_own { [] } else { [:own_process] }
  for pick in unmatched { lacking.push(:match_for(pick.typed)) }
  lacking
}

fn wording(scope: Scope, lack: Lack, name: Str) -> Text {
  match (scope, lack) {
    (:report, :any_process) => "no process was found for {name}."
    (:report, :own_process) =>
      "every process that {name} picks is counted under an earlier service."
    (:report, :match_for(pick)) => "no process was found for \"{pick}\" in {name}."
    (:summary, :any_process | :own_process) => "no process was ever counted for {name}."
    (:summary, :match_for(pick)) => "no process was ever found for \"{pick}\" in {name}."
  }
}

fn on_services(scope: Scope, services: [Service], found: Found) -> List<Text> {
  var notes = List<Text>()
  for at, service in services {
    for lack in lacks(service, found.has_own[at], found.matched) {
      notes.push(printf.replace_control_chars(wording(scope, lack, service.label)))
    }
  }

  notes
}

fn as_lines(notes: [Text]) -> Text { notes.map(note => "Note: {note}\n").join("") }

pub fn for_report(services: [Service], watch: Watch, sample: Sample) -> Text {
  var notes = on_services(:report, services, sample.found)
  if sample.unreadable > 0 {
    processes = sample.unreadable.with_noun("process", "processes")
    notes.push("{processes} couldn't be read, so any load there is in the remainder.")
  }

  if watch.missed > 0 {
    samples = watch.missed.with_noun("sample")
    notes.push("the watch has missed {samples}, so any load then went to the remainder.")
  }

  if watch.has_estimate() {
    notes.push("the watch was held up, so the recent threads and the forecasts are estimates.")
  }

  as_lines(notes)
}

pub fn for_summary(services: [Service], summary: Summary) -> Text {
  var notes = on_services(:summary, services, summary.found)
  if summary.estimated > 0 {
    notes.push("the threads were estimated in {summary.estimated.with_noun("sample")}.")
  }

  if summary.incomplete > 0 {
    notes.push("some processes couldn't be read in {summary.incomplete.with_noun("sample")}.")
  }

  as_lines(notes)
}
