// A scene runs the real main on a simulated machine, whose /proc it fills itself. The ones here are
// about wrong options and rules. The rest are in scenes/, by subject.
import server/scenarios { CommandResult, read_file, run_command, write_file }
import ./fake_proc { boot_file }
import ./scenes/machine { once }

const web_and_batch =
  `[{"service": "web", "command": "web *"}, {"service": "batch", "name": "job"}]`

// Runs `scene` on a machine that has the rules above in rules.json, and no processes.
pub fn with_machine(scene: fn()) {
  files: [(Str, [u8])] = [("rules.json", web_and_batch), (boot_file, "first\n")]
  scenarios.run(main, autostart: false, files: files, scene)
}

test "rules that are missing or wrong are refused" with scenarios {
  with_machine(() => {
    expect run_command("none.json data")
      == CommandResult { exit_code: 2, stderr: "counters: \"none.json\": no such file or folder\n" }
    write_file("rules.json", `[{"service": "web", "nmae": "x"}]`)
    misspelled = run_command(once)
    expect misspelled.exit_code == 2 and misspelled.stderr.contains("line 1: nmae isn't allowed")
  })
}

test "a children service with no proper name is refused, and nothing is published" with scenarios {
  with_machine(() => {
    write_file("rules.json", "[\{\"service\": \"runner\", \"children\": {each(`""`, "7")}}]")
    expect run_command(once).exit_code == 2 and read_file("data/totals.prom") is none
  })
}

test "an interval of 0 is refused" with scenarios {
  with_machine(() => expect run_command("{once} --interval 0s").exit_code == 2)
}
