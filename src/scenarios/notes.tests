// The notes on services and picks that have no process, and on processes that can't be read.
import server/scenarios
import ./scene { Scene, make_unreadable, on_machine, set_process }

fn pick_note(pick: Str) -> Text { "no process was found for \"{pick}\" in web." }

test "a report notes a missing service, and a process that couldn't be read" with scenarios {
  on_machine(() => {
    var scene = Scene.new("web mail --count 1")
    set_process(1000, "web", "R")
    set_process(2000, "mail", "R")
    make_unreadable("/proc/2000/stat")
    scene.run_updates(1, threads: 2)
    expect scene.latest().row("Remainder unexplained") == "+1.00 +1.00 +0.08 +0.01 0.00"
    expect scene.notes() == [
      [
        "no process was found for mail.",
        "1 process couldn't be read, so any load there is in the remainder.",
      ],
    ]
  })
}

test "a service whose processes went to an earlier one isn't said to be missing" with scenarios {
  on_machine(() => {
    var scene = Scene.new("* mysqld nginx")
    set_process(2000, "mysqld", "DDDD")
    scene.run_updates(1, threads: 4)
    expect scene.latest().row("* uninterruptible").starts_with("4.00 4.00 ")
    expect scene.latest().row("mysqld uninterruptible") == "0.00 0.00 0.00 0.00 0.00"
    expect scene.notes() == [
      [
        "every process that mysqld picks is counted under an earlier service.",
        "no process was found for nginx.",
      ],
    ]
  })
}

test "a service has no note while it has a process of its own" with scenarios {
  on_machine(() => {
    var scene = Scene.new("php-fpm php*")
    set_process(1000, "php-fpm", "R")
    php8 = each(500, 2000)
    set_process(php8, "php8", "S")
    scene.run_updates(1, threads: 1)
    set_process(php8, "php8", "")
    scene.run_updates(1, threads: 1)
    expect scene.notes()
      == [[], ["every process that php* picks is counted under an earlier service."]]
  })
}

test "a process whose units can't be read is still found by its name" with scenarios {
  on_machine(() => {
    var scene = Scene.new("mysqld unit:nginx")
    set_process(2000, "mysqld", "DDDD")
    scenarios.write_file("/proc/2000/cgroup", "0::/system.slice/mysql.service\n")
    make_unreadable("/proc/2000/cgroup")
    scene.run_updates(1, threads: 4)
    expect scene.latest().row("mysqld uninterruptible") == "0.00 0.00 0.00 0.00 0.00"
    expect scene.notes() == [
      [
        "no process was found for unit:nginx.",
        "1 process couldn't be read, so any load there is in the remainder.",
      ],
    ]
  })
}

test "the watch outlasts a process that's unreadable and then ends" with scenarios {
  on_machine(() => {
    var scene = Scene.new("--count 3 web=pid:1000 db")
    set_process(1000, "web", "RR")
    set_process(2000, "db", "D")
    scene.run_updates(1, threads: 3)
    make_unreadable("/proc/1000/task")
    scene.run_updates(1, threads: 3)
    expect scene.latest().notes
      == ["1 process couldn't be read, so any load there is in the remainder."]
    set_process(1000, "web", "")
    scene.run_updates(1, threads: 1)

    expect scene.tool.wait_for_exit(1s) == 0
    expect scene.latest().notes == ["no process was found for web."]
    expect scene.latest().row("web runnable") == "0.00 0.67 0.14 0.03 0.01"
    expect scene.latest().row("db uninterruptible") == "1.00 1.00 0.22 0.05 0.02"
  })
}

test "a pick that matches nothing has a note, if another of its service's matches" with scenarios {
  on_machine(() => {
    set_process(3000, "nginx", "D")
    set_process(2000, "php-fpm", "DDDDD")
    under_earlier = "every process that web picks is counted under an earlier service."
    cases: List<(Text, Text, Text, List<Text>)> = [
      ("'web=nginx, php-fpm,cgi*'", "1.00", "+5.00", [pick_note(" php-fpm"), pick_note("cgi*")]),
      ("web=nginx,php-fpm", "6.00", "0.00", []),
      ("web=php*,php-fpm", "5.00", "+1.00", []),
      ("web=nope,nada", "0.00", "+6.00", ["no process was found for web."]),
      ("nginx web=nginx,phpfpm", "0.00", "+5.00", [under_earlier, pick_note("phpfpm")]),
      ("nginx web=nginx,php-fpm", "5.00", "0.00", []),
      (
        "web=x,nginx,x y",
        "1.00",
        "+5.00",
        [pick_note("x"), pick_note("x"), "no process was found for y."],
      ),
    ]

    (arguments, web, remainder, expected) = cases[each(0..cases.size)]
    var scene = Scene.new("--count 1 {arguments}")
    scene.run_updates(1, threads: 6)
    expect scene.latest().row("web uninterruptible").starts_with("{web} ")
    expect scene.latest().row("Remainder unexplained").starts_with("{remainder} ")
    expect scene.notes() == [expected]
  })
}

test "a report notes the picks that match nothing now, and a summary those that never did"
    with scenarios {
  on_machine(() => {
    set_process(3000, "nginx", "R")
    set_process(4000, "php-fpm", "S")
    (pick, other) = each(("php-fpm", "phpfpm"), ("pid:04000", "unit:php"))
    var scene = Scene.new("--summary --count 2 web=nginx,{pick},{other}")
    scene.threads = 1
    scene.run_until(4s)
    set_process(4000, "php-fpm", "")
    scene.run_until(12s)
    expect scene.tool.wait_for_exit(1s) == 0
    expect scene.notes() == [[pick_note(other)], [pick_note(pick), pick_note(other)]]
    expect scene.summary().notes == ["no process was ever found for \"{other}\" in web."]
  })
}

test "a zombie is no process, unless it has a living thread" with scenarios {
  on_machine(() => {
    (states, is_dead) = each(("Z", true), ("ZS", false))
    set_process(2000, "mysqld", states)
    service = each("mysqld", "pid:2000")
    var scene = Scene.new("--summary --count 1 {service}")
    scene.run_until(6s)
    expect scene.tool.wait_for_exit(1s) == 0
    expect scene.summary().row("{service} runnable") == "0.00 0.00"
    if is_dead {
      expect scene.notes() == [["no process was found for {service}."]]
      expect scene.summary().notes == ["no process was ever counted for {service}."]
    } else {
      expect not scene.tool.stdout().contains("Note:")
    }
  })
}
