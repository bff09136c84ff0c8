// These tests run the real main on a simulated machine.
import server/scenarios { CommandResult, run_command, write_file }

fn with_machine(scene: fn()) {
  scenarios.run(main, autostart: false, files: [("rules.json", `[{"service": "web"}]`)], scene)
}

test "rules that are missing or wrong are refused" with scenarios {
  with_machine(() => {
    expect run_command("rules.json") == CommandResult {}
    expect run_command("none.json")
      == CommandResult { exit_code: 2, stderr: "counters: \"none.json\": no such file or folder\n" }
    write_file("rules.json", `[{"service": "web", "nmae": "x"}]`)
    misspelled = run_command("rules.json")
    expect misspelled.exit_code == 2 and misspelled.stderr.contains("line 1: nmae isn't allowed")
  })
}
