// These tests run the real main on a simulated machine, and are about files and exit codes. Those
// in src/command/ use the same helpers for the other subjects.
import server/scenarios { CommandResult, run_command }

const right = "a  x|\n> delay a by 1\nb  -x|\n"

pub fn with_tool(scene: fn()) {
  files: [(Str, [u8])] = [
    ("right", right),
    ("wrong", "a  x\n> delay a by 1\nb  x-\n"),
    ("broken", "a  x\n> delay z by 1\nb  x-\n"),
    ("binary", [0xff]),
  ]

  scenarios.run(main, autostart: false, files: files, scene)
}

// Runs the command on one file.
pub fn run_on(name: Str, text: Str, check_result: fn(CommandResult)) {
  files: [(Str, [u8])] = [(name, text)]
  scenarios.run(main, autostart: false, files: files, () => check_result(run_command(name)))
}

pub fn expect_report(name: Str, text: Str, exit_code: u8, drawing: Str) {
  run_on(name, text, result => {
    expect result == CommandResult { exit_code, stdout: "{drawing}\n" }
  })
}

// Expects every result to be just as it's drawn.
pub fn expect_passes(text: Str) {
  count = text.lines().count(line => line.starts_with(">"))
  tally = "{count} of {count.with_noun("operation", "operations")} as expected"
  run_on("right.txt", text, result => {
    expect result.exit_code == 0 and result.stderr == ""
    expect result.stdout.ends_with("\n\nright.txt: ok, {tally}\n")
  })
}

pub fn refused(message: Str) -> CommandResult {
  CommandResult { exit_code: 2, stderr: "{message}\n" }
}

// `reason` begins with its line.
pub fn expect_refused(text: Str, reason: Str) {
  run_on("refused.txt", text, result => { expect result == refused("refused.txt:{reason}") })
}

test "a diagram that's right is drawn, and exits with 0" with scenarios {
  drawing = """
    (moment)    0
    a           x|

    > delay a by 1
    b           -x|
    (computed)  -x|
    """

  with_tool(() => {
    expect run_command("right")
      == CommandResult { stdout: "{drawing}\n\nright: ok, 1 of 1 operation as expected\n" }
    expect run_command("-", input: right)
      == CommandResult { stdout: "{drawing}\n\nstandard input: ok, 1 of 1 operation as expected\n" }
  })
}

test "a difference exits with 1" with scenarios {
  with_tool(() => {
    result = run_command("wrong")
    expect result.exit_code == 1 and result.stderr == ""
    expect result.stdout.contains("(differs)   ^^\n")
    expect result.stdout.ends_with("wrong: FAILED, 0 of 1 operation as expected\n")
  })
}

test "one wrong row fails the diagram, wherever it is, and is the only one counted" with scenarios {
  wrong = each(1..=3)
  var input = "r0  x\n"
  for row in 1..=3 {
    input.add("> delay r{row - 1} by 0\nr{row}  {if row == wrong { "y" } else { "x" }}\n")
  }

  with_tool(() => {
    result = run_command("-", input: input)
    expect result.exit_code == 1 and result.stdout.count("(differs)") == 1
    expect result.stdout.contains("r{wrong}          y\n(computed)  x\n(differs)   ^\n")
    expect result.stdout.ends_with("standard input: FAILED, 2 of 3 operations as expected\n")
  })
}

test "what can't be checked exits with 2" with scenarios {
  with_tool(() => {
    expect run_command("broken") == refused("broken:2: no row above is named 'z'")
    expect run_command("binary") == refused("binary: it isn't UTF-8 text")
    expect run_command("missing") == refused("missing: no such file or folder")
    for input in ["", "a  -x-|"] {
      expect run_command("-", input: input)
        == refused("standard input: there's no operation to check, such as '> delay ROW by 2'")
    }

    // An operation that's refused has its own line, and no part of the diagram is drawn.
    expect run_command("-", input: "a  xx\nb  -x\n\n> latest a with b\nc  -x")
      == refused("standard input:4: two requests are marked 'x', so a reply could answer either")
    expect run_command("-", input: "a  -x\n> delay a by 9223372036854775807\nb  -")
      == refused("standard input:2: the wait would go past moment 9223372036854775807")

    expect run_command("").exit_code == 2
  })
}

test "every file is checked, and the worst one decides the exit code" with scenarios {
  with_tool(() => {
    expect run_command("wrong right").exit_code == 1

    result = run_command("broken wrong right")
    expect result.exit_code == 2
    expect result.stdout.contains("wrong: FAILED") and result.stdout.contains("right: ok")
  })
}

test "the reports on several files are set apart by a blank line" with scenarios {
  with_tool(() => {
    expect run_command("wrong right").stdout
      == run_command("wrong").stdout + "\n" + run_command("right").stdout
  })
}

test "a file that's refused leaves an empty report between the others" with scenarios {
  files: [(Str, [u8])] = [
    ("wrong.txt", "reply  ---a|\n> timeout reply after 2\npage   ---a|\n"),
    ("broken.txt", "reply  -a|-b\n> delay reply by 1\nslow   --a|\n"),
    ("right.txt", "reply  --a|\n> timeout reply after 2\npage   --a|\n"),
  ]

  drawing = """
    (moment)    0
    reply       ---a|

    > timeout reply after 2
    page        ---a|
    (computed)  --#
    (differs)     ^^^
      moment 2: expected nothing, computed #
      moment 3: expected a, computed nothing
      moment 4: expected |, computed nothing

    wrong.txt: FAILED, 0 of 1 operation as expected


    (moment)    0
    reply       --a|

    > timeout reply after 2
    page        --a|
    (computed)  --a|

    right.txt: ok, 1 of 1 operation as expected
    """

  scenarios.run(main, autostart: false, files: files, () => {
    expect run_command("wrong.txt broken.txt right.txt") == CommandResult {
      exit_code: 2,
      stdout: "{drawing}\n",
      stderr: "broken.txt:1: at moment 4, 'b' comes after the stream has ended\n",
    }
  })
}

test "a file's name can't send control characters to the terminal" with scenarios {
  files: [(Str, [u8])] = [("a\u{1b}c", right)]
  scenarios.run(main, autostart: false, files: files, () => {
    result = run_command("a\u{1b}c")
    expect result.exit_code == 0 and not result.stdout.contains("\u{1b}")
  })
}

const examples = embed "../examples/"

test "the examples pass, apart from the one that shows a mistake" with scenarios {
  with_tool(() => {
    for (name, bytes) in examples {
      expect run_command("-", input: bytes).exit_code
        == if name == "double-click.txt" { 1 } else { 0 }
    }
  })
}
