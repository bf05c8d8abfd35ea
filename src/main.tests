// Options, help and the ways that the program ends. Saving and resuming are in saving.tests.
import server/scenarios { run_command }
import ./program { with_program }

test "the game stops at quit, or at the end of the input" with scenarios {
  with_program(() => {
    ended = run_command("--seed 1", input: "")
    expect ended.exit_code == 0 and ended.stderr == ""
    expect ended.stdout.starts_with("PLANKS ACROSS THE MUD (seed 1)\n")
    expect ended.stdout.ends_with(
      "Your move, Ruby (@).\nTools down. The game is left unfinished.\n"
    )
    expect run_command("--seed 1", input: "quit\r\nwade\n") == ended
  })
}

test "a random site can be played again by its seed" with scenarios {
  with_program(() => {
    first = run_command("", input: "")
    seed = first.stdout.lines()[0].trim_prefix("PLANKS ACROSS THE MUD (seed ").trim_suffix(")")
    expect run_command("--seed {seed}", input: "") == first
  })
}

test "a bad option is refused" with scenarios {
  with_program(() => {
    expect run_command("--seed mud").exit_code == 2
    expect run_command("--help").stdout.contains("usage")
  })
}

test "the cost of wading is stated before the first move" with scenarios {
  with_program(() => {
    expect run_command("--seed 1", input: "").stdout.contains("wade back, at a cost of 3 turns.")
  })
}

test "the rules say that a route may double back" with scenarios {
  with_program(() => {
    expect run_command("--seed 1", input: "rules\n").stdout.contains("A route may double back")
  })
}

test "help lists redo" with scenarios {
  with_program(() => {
    expect run_command("--seed 1", input: "help\n").stdout.contains("\n  redo  ")
  })
}

test "the instructions fit in 80 columns" with scenarios {
  with_program(() => {
    for line in run_command("--seed 1", input: "help\nrules\n").stdout.lines() {
      expect line == line.first_bytes(80)
    }
  })
}

const game_over = "Game over. Type undo, history, save or quit.\n"

// What's printed from the result on, if each wade that comes too late is refused.
fn ending(outcome: Str, late_wades: Int) -> Text {
  "{outcome}\n{game_over}" + "The game is over.\n{game_over}".repeat(late_wades)
}

test "the computer beats a player who only wades" with scenarios {
  with_program(() => {
    lost = run_command("--seed 1", input: "wade\n".repeat(20))
    late_wades = 20 - lost.stdout.count("Ruby wades")
    expect lost.exit_code == 0
    expect lost.stdout.ends_with(ending("Otto wins, by 12 bricks to 0!", late_wades))

    swapped = run_command("--seed 1 --ruby easy --otto human", input: "wade\n".repeat(20))
    late_for_otto = 20 - swapped.stdout.count("Otto wades")
    expect swapped.stdout.ends_with(ending("Ruby wins, by 12 bricks to 0!", late_for_otto))
  })
}

test "two computers stop at the result" with scenarios {
  with_program(() => {
    watched = run_command("--seed 1 --ruby easy --otto easy", input: "undo\n")
    expect watched.exit_code == 0 and not watched.stdout.contains("Game over")
    expect watched.stdout.count(" wins, by ") == 1
    expect watched.stdout.lines().last() is some(line) and line.contains(" wins, by ")
  })
}
