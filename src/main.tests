// These tests run the real main on a simulated machine.
import server/scenarios { CommandResult, run_command }

const right = "a  x|\n> delay a by 1\nb  -x|\n"

fn with_tool(scene: fn()) {
  files: [(Str, [u8])] = [
    ("right", right),
    ("wrong", "a  x\n> delay a by 1\nb  x-\n"),
    ("broken", "a  x\n> delay z by 1\nb  x-\n"),
    ("binary", [0xff]),
  ]

  scenarios.run(main, autostart: false, files: files, scene)
}

test "a diagram that's right is drawn, and exits with 0" with scenarios {
  drawing = """
    (moment)    0
    a           x|

    > delay a by 1
    b           -x|
    (computed)  -x|
    """

  with_tool(() => {
    expect run_command("right")
      == CommandResult { stdout: "{drawing}\n\nright: ok, 1 of 1 operation as expected\n" }
    expect run_command("-", input: right)
      == CommandResult { stdout: "{drawing}\n\nstandard input: ok, 1 of 1 operation as expected\n" }
  })
}

test "a difference exits with 1" with scenarios {
  with_tool(() => {
    result = run_command("wrong")
    expect result.exit_code == 1 and result.stderr == ""
    expect result.stdout.contains("(differs)   ^^\n")
    expect result.stdout.ends_with("wrong: FAILED, 0 of 1 operation as expected\n")
  })
}

test "one wrong row fails the diagram, wherever it is, and is the only one counted" with scenarios {
  wrong = each(1..=3)
  var input = "in  -\nr0  x\n"
  for row in 1..=3 {
    input.add("> delay r{row - 1} by 0\nr{row}  {if row == wrong { "y" } else { "x" }}\n")
  }

  with_tool(() => {
    result = run_command("-", input: input)
    expect result.exit_code == 1 and result.stdout.count("(differs)") == 1
    expect result.stdout.contains("r{wrong}          y\n(computed)  x\n(differs)   ^\n")
    expect result.stdout.ends_with("standard input: FAILED, 2 of 3 operations as expected\n")
  })
}

fn refusal(message: Str) -> CommandResult { CommandResult { exit_code: 2, stderr: "{message}\n" } }

test "what can't be checked exits with 2" with scenarios {
  with_tool(() => {
    expect run_command("broken") == refusal("broken:2: no row above is named 'z'")
    expect run_command("binary") == refusal("binary: it isn't UTF-8 text")
    expect run_command("missing") == refusal("missing: no such file or folder")
    for input in ["", "a  -x-|"] {
      expect run_command("-", input: input)
        == refusal("standard input: there's no operation to check, such as '> delay ROW by 2'")
    }

    // An operation that's refused has its own line, and no part of the diagram is drawn.
    expect run_command("-", input: "a  xx\nb  -x\n\n> latest a with b\nc  -x")
      == refusal("standard input:4: two requests are marked 'x', so a reply could answer either")
    expect run_command("-", input: "a  -x\n> delay a by 9223372036854775807\nb  -")
      == refusal("standard input:2: the wait would go past moment 9223372036854775807")

    expect run_command("").exit_code == 2
  })
}

test "every file is checked, and the worst one decides the exit code" with scenarios {
  with_tool(() => {
    expect run_command("wrong right").exit_code == 1

    result = run_command("broken wrong right")
    expect result.exit_code == 2
    expect result.stdout.contains("wrong: FAILED") and result.stdout.contains("right: ok")
  })
}

test "the reports on several files are set apart by a blank line" with scenarios {
  with_tool(() => {
    expect run_command("wrong right").stdout
      == run_command("wrong").stdout + "\n" + run_command("right").stdout
  })
}

test "a file's name can't send control characters to the terminal" with scenarios {
  files: [(Str, [u8])] = [("a\u{1b}c", right)]
  scenarios.run(main, autostart: false, files: files, () => {
    result = run_command("a\u{1b}c")
    expect result.exit_code == 0 and not result.stdout.contains("\u{1b}")
  })
}

const examples = embed "../examples/"

test "the examples pass, apart from the one that shows a mistake" with scenarios {
  with_tool(() => {
    for (name, bytes) in examples {
      expect run_command("-", input: bytes).exit_code
        == if name == "double-click.txt" { 1 } else { 0 }
    }
  })
}
