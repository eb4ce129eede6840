// The command line and the exit statuses. The other tests of the whole program are in scenarios/.
import server/scenarios { CommandResult, run_command, start_command }
import ./scenarios/scene { on_machine }

test "mistakes in the command line exit with 2" with scenarios {
  on_machine(() => {
    expect run_command(
      each("", "a --every 7s", "a --every 0s", "a --count 0", "a --forecast 2", "a a")
    ).exit_code == 2
    expect run_command("a --cpus {each("0", "1.5", "-1")}").exit_code == 2
    expect run_command("pid:9") == CommandResult {
      exit_code: 2,
      stderr: "whyload: \"pid:9\": there's no process with that id, or it can't be read\n",
    }
  })
}

// Without "--", run_command would take a leading NAME=value for an environment variable.
test "a mistake in the command line is named in one line" with scenarios {
  on_machine(() => {
    (arguments, message) = each(
      ("web web=nginx", `"web=nginx": another service has that label`),
      ("-- web=nginx,", `"web=nginx,": a label or a name is missing`),
      ("--every 7s web", "--every: has to be a multiple of 5s (see --help)"),
      ("--top 9223372036854775808 web", "--top is out of range (see --help)"),
      ("--count 9223372036854775808 web", "--count is out of range (see --help)"),
      ("--cpus 9223372036854775808 web", "--cpus is out of range (see --help)"),
    )

    expect run_command(arguments) == CommandResult { exit_code: 2, stderr: "whyload: {message}\n" }
  })
}

test "a mistake in a service is reported ahead of CPUs that can't be counted" with scenarios {
  on_machine(() => {
    scenarios.write_file("/proc/stat", "")
    expect run_command("pid:9") == CommandResult {
      exit_code: 2,
      stderr: "whyload: \"pid:9\": there's no process with that id, or it can't be read\n",
    }
  })
}

test "a machine with no /proc exits with 1" with scenarios {
  scenarios.run(main, autostart: false, () => {
    expect run_command("web")
      == CommandResult { exit_code: 1, stderr: "whyload: \"/proc\": no such file or folder\n" }
  })
}

test "a reader that goes away ends it quietly" with scenarios {
  on_machine(() => {
    tool = start_command("web")
    tool.close_output()
    expect tool.wait_for_exit(10s) == 141
    expect tool.stderr() == ""
  })
}
