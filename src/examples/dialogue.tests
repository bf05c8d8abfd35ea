// The tests in this folder are the owner's examples, played through the whole program.
//
// Each is a dialogue: all that's printed after the welcome, without blank lines or the map's
// drawing. What's typed at a prompt follows it between < and >. The three lines below a map are
// written as one, with the rack and then each builder's pile, barrow, stack and any plank that they
// carry:
//
//     [short, medium | Ruby 9 3 0 | Otto 12 0 0 long]
import server/scenarios { run_command }

pub fn check_dialogue(arguments: Str, dialogue: Str, seed: Int = 1) {
  var input = "", expected = List<Text>()
  for line in dialogue.lines() {
    (printed, typed) = line.cut_text(" <")
    if typed is some(answer) { input.add("{answer.trim_suffix(">")}\n") }
    if printed.starts_with("[") { expected += below_map(printed) } else { expected.push(printed) }
  }

  ended = run_command(arguments, input)
  expect ended.exit_code == 0 and ended.stderr == ""
  expect ended.stdout.starts_with("PLANKS ACROSS THE MUD (seed {seed})\n")

  shown = ended.stdout.lines()[5..].filter(line => not line.is_empty() and line.get(6) != '|')
  expect shown.join("\n") == expected.join("\n")
}

fn below_map(summary: Str) -> List<Text> {
  [rack, ruby, otto] = summary.trim_prefix("[").trim_suffix("]").split_text(" | ").list()[..]
    else panic("a summary has the rack and two builders")
  [" Rack: {rack}", standing("@", ruby), standing("&", otto)]
}

fn standing(marker: Str, summary: Str) -> Text {
  words = summary.words().list()
  (name, pile, barrow) = (words[0], words[1], words[2])
  stack = words[3].to_int() else panic("a stack is a number")
  bar = "#".repeat(stack).pad_end(12, '.')
  plank = if words.get(4) is some(length) { "  has a {length} plank" } else { "" }
  " {marker} {name}  pile {pile.pad_end(2)}  barrow {barrow}  stack [{bar}] {stack}/12{plank}"
}
