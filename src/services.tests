fn process(id: Int, name: Str, parent: Int = 0, started: u64 = 100) -> Stat {
  Stat { id, name: name.bytes, state: :resting, parent, started }
}

fn by_id(stats: [Stat]) -> Processes { Map.of(stats, stat => (stat.id, stat)) }

fn owners(roster: Roster, stats: [Stat]) -> List<Size?> {
  stats.map(stat => roster.owner(stat, [], by_id(stats)))
}

fn roster_of(arguments: [Text], stats: [Stat]) -> Roster {
  Roster.new(parse(arguments), by_id(stats))
}

test "a service has a label and picks" {
  expect parse(["nginx", "exams=php*,pid:7"]) == [
    Service { label: "nginx", picks: [Pick { typed: "nginx", target: :name("nginx") }] },
    Service {
      label: "exams",
      picks: [
        Pick { typed: "php*", target: :name_prefix("php") },
        Pick { typed: "pid:7", target: :family(7) },
      ],
    },
  ]
}

test "a mistake in a service is named" {
  expect parse([each("", "=a", "a=", "a,,b", "unit:")]) fails BadService { problem: :blank, .. }
  expect parse([each("pid:", "pid:0", "pid:-1", "pid:x")]) fails BadService { problem: :bad_id, .. }
  expect parse(["a", "a=b"]) fails BadService { argument: "a=b", problem: :repeated_label }
  expect roster_of(["pid:9"], []) fails BadService { argument: "pid:9", problem: :no_such_process }
}

test "a name matches whole, and the first service to pick a process gets it" {
  stats = [process(1, "php"), process(2, "php-fpm"), process(3, "ph")]
  expect owners(roster_of(["php", "php*"], stats), stats) == [0, 1, none]
  expect owners(roster_of(["php*", "php"], stats), stats) == [0, 0, none]
}

test "a long name matches what the kernel keeps of it" {
  stats = [process(1, "exam-grading-wo"), process(2, "exam-grading-w")]
  roster = roster_of([each("exam-grading-worker", "exam-grading-work*")], stats)
  expect owners(roster, stats) == [0, none]
}

test "an id picks its descendants too, even those that start later" {
  roster = roster_of(["pid:5"], [process(5, "a")])
  later = [process(1, "a"), process(5, "a", 1), process(9, "b", 5), process(2, "c", 9)]
  expect owners(roster, later) == [none, 0, 0, 0]
}

test "a reused id isn't the same process" {
  roster = roster_of(["pid:5"], [process(5, "a")])
  expect owners(roster, [process(5, "a", started: 900), process(6, "b", 5)]) == [none, none]
}

test "parents that form a loop don't hang it" {
  stats = [process(5, "a"), process(6, "b", 7), process(7, "c", 6)]
  expect owners(roster_of(["pid:5"], stats), stats) == [0, none, none]
}
