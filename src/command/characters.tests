// How a refusal shows characters that can't be seen, or that look like others.
import server/scenarios { run_command }
import ../main { refused, run_on, with_tool }

test "a refusal shows an escape character by its code point" with scenarios {
  with_tool(() => {
    expect run_command("-", input: "clicks   -a--\n> delay \u{1b}[31mz by 1\nslow     --a-\n")
      == refused("standard input:2: no row above is named '<U+001B>[31mz'")
    expect run_command("-", input: "a  -a--\n> delay a by \u{1b}[31m1\nb  --a-\n").stderr
      .starts_with("standard input:2: '<U+001B>[31m1' isn't a number of moments")
  })
}

// Some of each kind: controls, direction marks, joiners, spaces, selectors, tags, private and
// unassigned characters, blank symbols, and blank letters, which a name may have.
const unseen =
  "\u{0}\u{7}\u{8}\u{1b}\u{7f}\u{9b}\u{a0}\u{ad}\u{34f}\u{200b}\u{200d}\u{202e}\u{2066}"
    + "\u{2800}\u{3000}\u{3164}\u{e000}\u{fe0f}\u{feff}\u{ffa0}\u{ffff}\u{13441}\u{e0041}"

// Each of these is refused with a quote that has the ?, at least if that's a letter.
const quoting = [
  "a   -x\n> delay ?z by 1\nb   -x",
  "a   -x\n> timeout a after 1?\nb   -x",
  "a   -x\nb   -x\n> send a with b unless z??\nc   -x",
  "a?  -x\na?  -x",
  "a?  -x\n> merge a? a?\nb   -x",
  "a?  -x\n> answered a?\nb   -x",
  "a   -x\n> delay a by 0\nb   -x\nc?  -x",
]

test "no refusal has a control or invisible character, wherever it is in the diagram"
    with scenarios {
  template = quoting[each(0..quoting.size)]
  with_tool(() => {
    for c in unseen.chars {
      result = run_command("-", input: template.replace("?", "{c}"))
      expect result.exit_code == 2 and result.stdout == ""
      expect result.stderr.trim_suffix("\n").char_list().all(shown => shown is ' '..='~')
      expect not result.stderr.contains("\\x")
      if result.stderr.contains("expected a name") { continue }
      expect result.stderr.contains("U+{Int(c).hex(4).upper_ascii()}")
    }
  })
}

test "a refusal quotes what can be seen as it is" with scenarios {
  with_tool(() => {
    expect run_command("-", input: "a  -x\n> delay reçu-Ж買e\u{301}€ by 1\nb  -x")
      == refused("standard input:2: no row above is named 'reçu-Ж買e\u{301}€'")
  })
}

test "a letter that looks like a blank, an end or a dash isn't a mark" with scenarios {
  (c, code) = each(('\u{ffa0}', "U+FFA0"), ('\u{1c0}', "U+01C0"), ('\u{ff70}', "U+FF70"))
  run_on("look-alike.txt", "clicks   -a-{c}\n> delay clicks by 1\nslow     --a-{c}\n", result => {
    expect result.exit_code == 2 and result.stdout == ""
    expect result.stderr.starts_with("look-alike.txt:1: at moment 3, {code} isn't a mark")
  })
}
