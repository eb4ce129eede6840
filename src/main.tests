// The command line and the exit statuses. The other tests of the whole program are in scenarios/.
import server/scenarios { CommandResult, run_command, start_command }
import ./scenarios/scene { on_machine }

test "mistakes in the command line exit with 2" with scenarios {
  on_machine(() => {
    expect run_command(
      each("", "a --every 7s", "a --every 0s", "a --count 0", "a --forecast 2", "a a")
    ).exit_code == 2
    expect run_command("a --cpus {each("0", "1.5", "-1")}").exit_code == 2
    expect run_command("pid:9") == CommandResult {
      exit_code: 2,
      stderr: "whyload: \"pid:9\": there's no process with that id, or it can't be read\n",
    }
  })
}

test "a machine with no /proc exits with 1" with scenarios {
  scenarios.run(main, autostart: false, () => {
    expect run_command("web")
      == CommandResult { exit_code: 1, stderr: "whyload: \"/proc\": no such file or folder\n" }
  })
}

test "a reader that goes away ends it quietly" with scenarios {
  on_machine(() => {
    tool = start_command("web")
    tool.close_output()
    expect tool.wait_for_exit(10s) == 141
    expect tool.stderr() == ""
  })
}
