import server/scenarios { CommandResult, run_command }

const handover = """
  nodes a b
  new x at a
  new y at a
  send x from a to b
  drop x at a
  drop y at a
  """

fn with_tool(scene: fn()) {
  scenarios.run(main, autostart: false, files: [("in", handover)], scene)
}

test "a script comes from a file or from standard input" with scenarios {
  with_tool(() => {
    expected = CommandResult {
      stdout: "freed: 1\n  y@a: no references left\nsurviving: 1\n  x@a: program at b -> x@a\n",
    }

    expect run_command("in") == expected
    expect run_command("", input: handover) == expected
    expect run_command("", input: "\u{feff}" + handover.replace("\n", "\r\n")) == expected
  })
}

test "--messages shows the traffic" with scenarios {
  with_tool(() => {
    script = handover + "\nlose receipt from b to a\ndeliver 4\ndrop z at a"
    expect run_command("--messages", input: script) == CommandResult {
      exit_code: 1,
      stdout: "a to b: reference x #0\nb to a: register x #1\na to b: registered x #1\nb to a: receipt #0 (lost)\n",
      stderr: "remote-gc: line 9: unknown object 'z'\n",
    }
  })
}

test "-m shows a lost message, its repeat at a timeout and a duplicate" with scenarios {
  script = """
    nodes a b
    new x at a
    lose reference from a to b
    duplicate registered from a to b
    send x from a to b
    drop x at a
    deliver
    why x
    timeout
    deliver
    drop x at b
    """
  scenarios.run(main, autostart: false, files: [("script.txt", script)], () => {
    expect run_command("-m script.txt") == CommandResult {
      stdout: """
        a to b: reference x #0 (lost)
        x@a survives: message from a to b -> x@a
        a to b: reference x #0
        b to a: register x #1
        a to b: registered x #1
        a to b: registered x #1
        b to a: receipt #0
        b to a: release x #1
        a to b: released x #1
        freed: 1
          x@a: no references left
        surviving: 0

        """,
    }
  })
}

test "a program can't use what it doesn't hold" with scenarios {
  with_tool(() => {
    (line, message) = each(
      ("drop x at b", "the program at b doesn't hold x, which is still in transit"),
      ("send y from a to b", "the program at a doesn't hold y"),
      ("link x -> y", "the program at a doesn't hold x"),
    )
    expect run_command("", input: "{handover}\n{line}")
      == CommandResult { exit_code: 1, stderr: "remote-gc: line 7: {message}\n" }
    expect run_command("", input: "nodes a\nnew x at a\nunlink x -> x").stderr
      == "remote-gc: line 3: x has no link to x\n"
  })
}

test "a script that can't be read exits with 2" with scenarios {
  with_tool(() => {
    expect run_command("gone")
      == CommandResult { exit_code: 2, stderr: "remote-gc: \"gone\": no such file or folder\n" }
  })
}

test "a CR alone ends a line, and so a comment" with scenarios {
  with_tool(() => {
    script = "# x goes to b, and y is let go\rnodes a b\rnew x at a\rnew y at a\rsend x from a to b # b will hold it\rdrop x at a\rdrop y at a\r"
    expect run_command("", input: script) == CommandResult {
      stdout: "freed: 1\n  y@a: no references left\nsurviving: 1\n  x@a: program at b -> x@a\n",
    }
  })
}

test "LF, CR and CR LF each count once in a mistake's line number" with scenarios {
  with_tool(() => {
    script = "nodes a\r\nnew x at a\rwhy x\n\r# a comment\r\r\ndrop y at a\n"
    expect run_command("", input: script) == CommandResult {
      exit_code: 1,
      stdout: "x@a survives: program at a -> x@a\n",
      stderr: "remote-gc: line 7: unknown object 'y'\n",
    }
  })
}
