// These tests run the real main on a simulated machine.
import server/scenarios { CommandResult, run_command, write_file }

fn with_tool(scene: fn()) { scenarios.run(main, autostart: false, scene) }

test "rules are checked, even with a byte-order mark and CR LF" with scenarios {
  with_tool(() => {
    write_file("rules", "\u{feff}fact up lasts 1\r\nrule start: then up\r\n")
    expect run_command("rules") == CommandResult { stdout: "1 rule, and no mistakes\n" }
  })
}

test "a mistake is shown in its line" with scenarios {
  with_tool(() => {
    write_file("rules", "fact up lasts 1\n\trule start: then down\n")
    stderr = """
      rooftops: rules:2:19: no fact named `down` has been declared
         rule start: then down
                          ^

      """
    expect run_command("rules") == CommandResult { exit_code: 1, stderr }

    write_file("rules", "fact up\n")
    expect run_command("rules")
      == CommandResult { exit_code: 1, stderr: "rooftops: rules:2:1: expected `lasts`\n" }
  })
}

test "a file that can't be read" with scenarios {
  with_tool(() => {
    expect run_command("x")
      == CommandResult { exit_code: 2, stderr: "rooftops: \"x\": no such file or folder\n" }
  })
}
