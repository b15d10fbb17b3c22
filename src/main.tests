// These tests run the real main on a simulated machine.
import server/scenarios { CommandResult, run_command, write_file }

fn with_tool(scene: fn()) {
  files: [(Str, [u8])] = [
    ("rules", "fact n(n) lasts 1\nrule share: if n(N), neighbor(To) send n(6 / N) to To\n"),
    ("script", "link a b\ngive a n(2)\nrun 2\nshow at b\n"),
  ]
  scenarios.run(main, autostart: false, files: files, scene)
}

const shown = """
  Beliefs after round 2
    node  belief  gone in round  from   route
    b     n(3)                3  share  a > b

  """

test "a script is run, even with a byte-order mark and CR LF" with scenarios {
  with_tool(() => {
    expect run_command("rules script") == CommandResult { stdout: shown }
    write_file("script", "\u{feff}link a b\r\ngive a n(2)\r\nrun 2\r\nshow at b\r\n")
    expect run_command("rules script --shuffle 5") == CommandResult { stdout: shown }
  })
}

test "a line can end with just a CR" with scenarios {
  with_tool(() => {
    write_file("script", "# two roofs\rlink a b\rgive a n(2)\rrun 2\rshow at b\r")
    expect run_command("rules script") == CommandResult { stdout: shown }
  })
}

table LineEnd | text: Str {
  lf          | "\n"
  cr_lf       | "\r\n"
  cr          | "\r"
}

data Ending { has_comment: Bool, line_end: LineEnd }

fn file_of(lines: [Str], endings: [Ending]) -> Text {
  var text = ""
  for at, line in lines {
    text += line + if endings[at].has_comment { " # a note" } else { "" }
    text += endings[at].line_end.text
  }

  text
}

test "how its lines end changes nothing that a file says, or where its mistake is" (
  endings: [Ending; 4],
) with scenarios {
  rules: [Str] = [
    "fact n(n) lasts 1",
    "rule share:",
    "if n(N), neighbor(To)",
    "send n(6 / N) to To",
  ]
  with_tool(() => {
    write_file("rules", file_of(rules, endings))
    write_file("script", file_of(["link a b", "give a n(2)", "run 2", "show at b"], endings))
    expect run_command("rules script") == CommandResult { stdout: shown }

    write_file("script", file_of(["link a b", "run 2", "cut a c", "show"], endings))
    line = if endings[2].has_comment { "cut a c # a note" } else { "cut a c" }
    stderr = "rooftops: script:3:7: no `link` or `node` above has named `c`\n  {line}\n        ^\n"
    expect run_command("rules script") == CommandResult { exit_code: 1, stderr }
  })
}

test "a script with a mistake doesn't run at all" with scenarios {
  with_tool(() => {
    write_file("script", "show\nrun\n")
    stderr = "rooftops: script:2:4: expected a whole number\n  run\n     ^\n"
    expect run_command("rules script") == CommandResult { exit_code: 1, stderr }
  })
}

test "a bad `follow` or `delay`, or a `reach` that comes too soon, is found before any round is run"
    with scenarios {
  (line, script_text) = each(
    (5, "link a b\nrun 1\nshow\nfollow route(Via, _) to uplink\nreach\n"),
    (
      5,
      "link a b\nfollow route(Via, _) to uplink\nrun 1\nreach\nfollow route(Via, Hops) to uplink\nrun 1\n",
    ),
    (4, "link a b c\nrun 1\nshow\ndelay a c 2\nrun 1\n"),
    (4, "link a b\nrun 1\nshow\ndelay a b 1001\nrun 1\n"),
  )
  with_tool(() => {
    write_file("rules", "fact uplink lasts 1  fact route(via, hops) lasts 1")
    write_file("script", script_text)
    ran = run_command("rules script")
    expect ran.exit_code == 1 and ran.stdout == ""
    expect ran.stderr.starts_with("rooftops: script:{line}:")
  })
}

test "a rule that fails stops the run, after what it has printed" with scenarios {
  with_tool(() => {
    write_file("script", "link a b\ngive a n(2)\nrun 2\nshow at b\ngive b n(0)\nrun 1\nshow\n")
    expect run_command("rules script") == CommandResult {
      exit_code: 1,
      stdout: "{shown}\nbefore round 3: give b n(0)\n",
      stderr: "rooftops: round 3, node `b`, rule `share`: 6 / 0 divides by zero\n",
    }
  })
}

test "with no fact to compare, a bad sum only stops the run at the start of a pattern"
    with scenarios {
  rules_text = """
    fact share(n) lasts 1
    fact split(n) lasts 1
    fact cost(a, b) lasts 1
    fact fair lasts 1
    rule late: if share(X), cost(_, 6 / X) then fair
    rule early: if split(X), cost(6 / X, _) then fair
    """
  script_text = """
    link mill barn
    give mill share(0)
    run 1
    show at mill
    give mill split(0)
    give barn split(0)
    run 1
    show
    """
  stdout = """
    Beliefs after round 1
      node  belief    gone in round  from      route
      mill  share(0)              2  (script)  mill

    before round 2: give mill split(0)
    before round 2: give barn split(0)

    """
  stderr = "rooftops: round 2, node `barn`, rule `early`: 6 / 0 divides by zero\n"
  with_tool(() => {
    write_file("rules", rules_text)
    write_file("script", script_text)
    expect run_command("rules script") == CommandResult { exit_code: 1, stdout, stderr }
  })
}

test "a mistake is shown in its line" with scenarios {
  with_tool(() => {
    write_file("rules", "fact up lasts 1\n\trule start: then down\n")
    stderr = """
      rooftops: rules:2:19: no fact named `down` has been declared
         rule start: then down
                          ^

      """
    expect run_command("rules script") == CommandResult { exit_code: 1, stderr }

    write_file("rules", "fact up\n")
    expect run_command("rules script")
      == CommandResult { exit_code: 1, stderr: "rooftops: rules:2:1: expected `lasts`\n" }
  })
}

test "rules that could undo their own reason don't run at all" with scenarios {
  rules_text = """
    fact up lasts 1
    fact down lasts 1
    rule worry: if not up then down
    rule rally: if down then up
    """
  script_text = """
    node mill
    show
    run 1
    """
  stderr = """
    rooftops: rules:3:6: rule `worry` tests `not up`, which depends on this rule in the same round, so it could undo its own reason. `then next` would break the loop
      rule worry: if not up then down
           ^

    """
  with_tool(() => {
    write_file("rules", rules_text)
    write_file("script", script_text)
    expect run_command("rules script") == CommandResult { exit_code: 1, stderr }
  })
}

fn run_with_pick(pick: Str) -> CommandResult {
  write_file(
    "rules",
    """
      fact offer(gateway, via, hops) lasts 3
      fact route(gateway, via, hops) lasts 1
      rule choose:
        if offer(Gateway, Via, Hops)
        pick {pick}
        then route(Gateway, Via, Hops)
      """,
  )
  write_file(
    "script",
    """
      node mill
      keep mill offer(clinic, barn, 2)
      keep mill offer(school, bakery, 3)
      keep mill offer(school, church, 1)
      run 1
      show route
      """,
  )
  run_command("rules script")
}

test "rules with a fixed name in a `pick` don't run at all" with scenarios {
  (pick, name, column) =
    each(("lowest hops", "hops", 15), ("lowest Hops per gateway", "gateway", 24))
  stderr = """
    rooftops: rules:5:{column}: `{name}` is a fixed name, so `pick` can't tell matches apart by it. A variable starts with a capital
        pick {pick}
      {" ".repeat(column - 1)}^

    """
  with_tool(() => {
    expect run_with_pick(pick) == CommandResult { exit_code: 1, stderr }
  })
}

test "a `pick` can have numbers, `me` and `now`" with scenarios {
  stdout = """
    Beliefs after round 1
      node  belief                    gone in round  from    route
      mill  route(school, church, 1)              2  choose  mill

    """
  with_tool(() => {
    expect run_with_pick("highest 1, lowest Hops + now per me") == CommandResult { stdout }
  })
}

test "a file that can't be read" with scenarios {
  with_tool(() => {
    expect run_command("rules x")
      == CommandResult { exit_code: 2, stderr: "rooftops: \"x\": no such file or folder\n" }
  })
}
