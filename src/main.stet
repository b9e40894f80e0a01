import cli
import io
import printf
import ./check
import ./diagram { Diagram }
import ./problem { Problem }
import ./refusals
import ./report

// Checks marble diagrams. It draws each operation's computed row beneath the expected one, and
// exits with 0 if they all match, 1 if any differs, and 2 if a diagram can't be checked.
data Options {
  files: Files,  // a diagram in each, or - for standard input
}

type Files = List<cli.FileOrDash> where it.size > 0

Options is cli.Cli { files as "FILE" }

// With several files, the highest code is the command's.
table Verdict | exit_code: u8 {
  matches     | 0
  differs     | 1
  unchecked   | 2
}

fn main() -> u8 {
  claim before check_files(files) {
    any cli.read<Options>(_, _, _, _, _) returned options { identical(files, options.files) }
  }

  claim cli.read<Options> failed _ or any check_files(_) returned exit_code { result == exit_code }

  options = cli.read<Options>("marbles") catch e { return cli.report(e) }
  check_files(options.files)
}

fn check_files(files: Files) -> u8 {
  // Each file is checked once, in order.
  claim before check_file(file) {
    files.get(check_file.calls.size) is some(next) and identical(file, next)
  }

  claim check_file.calls.size == files.size
  claim result == worst_code_so_far()

  var exit_code = Verdict.matches.exit_code
  for index, file in files {
    if index > 0 { Console.print("") }
    exit_code = max(exit_code, check_file(file).exit_code)
  }

  exit_code
}

spec fn worst_code_so_far() -> Int {
  if check_file returned :unchecked { 2 } else if check_file returned :differs { 1 } else { 0 }
}

fn check_file(file: cli.FileOrDash) -> Verdict {
  claim before io.reader_or_stdin(path) { identical(path, file.path()) }
  claim io.reader_or_stdin failed _ or io.Reader.read_all called
  claim result is :unchecked or io.Reader.read_all returned _
  claim every io.Reader.read_all(_, _) returned bytes {
    result
      == if bytes.utf8() is some(text) and diagram.parse(text) returns source {
        verdict_on(source)
      } else {
        :unchecked
      }
  }

  name = if file.path() is none {
    "standard input"
  } else {
    printf.replace_control_chars(file.text())
  }

  bytes = io.reader_or_stdin(file.path()).read_all() catch e { return refuse(e.unquoted()) }
  text = bytes.utf8() else return refuse("{name}: it isn't UTF-8 text")
  check_diagram(name, diagram.parse(text)) catch Problem(e) { refuse(e.in_file(name)) }
}

// The verdict that a diagram deserves.
spec fn verdict_on(source: Diagram) -> Verdict {
  if every row in source.rows { row.step is none } { return :unchecked }
  if any i in 0..source.rows.size { not check.is_checked_or_read(source.rows, i) } {
    return :unchecked
  }

  if check.is_drawn_right(source.rows) { return :matches }
  if check.is_refused(source.rows) { :unchecked } else { :differs }
}

fn check_diagram(name: Str, source: Diagram) -> Verdict {
  claim verdict_on(source) == if succeeds { result } else { :unchecked }

  // No row of a diagram that passes is just taken on trust.
  claim if succeeds and result is :matches {
    every i in 0..source.rows.size { check.is_checked_or_read(source.rows, i) }
  }

  proof check.refused_is_not_right(source.rows)
  steps = source.rows.count(row => row.step is not none)
  if steps == 0 { fail refusals.no_operation() }

  // The rows are computed before an unread one is looked for, so that any other refusal goes first.
  computed = check.compute(source)
  proof check.computed_rows_decide(computed, source.rows)
  if check.find_unread_row(source) is some(i) {
    fail refusals.unread_row(source.rows[i].name, source.rows[i].line)
  }

  wrong = check.count_wrong_rows(source, computed)
  verdict: Verdict = if wrong == 0 { :matches } else { :differs }
  tally =
    "{(steps - wrong).with_commas()} of {steps.with_noun("operation", "operations")} as expected"

  Console.print(report.draw(source, computed))
  Console.print("{name}: {if verdict is :matches { "ok" } else { "FAILED" }}, {tally}")
  verdict
}

fn refuse(message: Str) -> Verdict {
  io.print_error(message)
  :unchecked
}
