// These tests run the real main on a simulated machine.
import server/scenarios { run_command }

fn with_program(scene: fn()) { scenarios.run(main, autostart: false, scene) }

test "the game stops at quit, or at the end of the input" with scenarios {
  with_program(() => {
    ended = run_command("--seed 1", input: "")
    expect ended.exit_code == 0 and ended.stderr == ""
    expect ended.stdout.starts_with("PLANKS ACROSS THE MUD (seed 1)\n")
    expect ended.stdout.ends_with(
      "Your move, Ruby (@).\nTools down. The game is left unfinished.\n"
    )
    expect run_command("--seed 1", input: "quit\r\nwade\n") == ended
  })
}

test "a random site can be played again by its seed" with scenarios {
  with_program(() => {
    first = run_command("", input: "")
    seed = first.stdout.lines()[0].trim_prefix("PLANKS ACROSS THE MUD (seed ").trim_suffix(")")
    expect run_command("--seed {seed}", input: "") == first
  })
}

test "a bad option is refused" with scenarios {
  with_program(() => {
    expect run_command("--seed mud").exit_code == 2
    expect run_command("--help").stdout.contains("usage")
  })
}

test "the cost of wading is stated before the first move" with scenarios {
  with_program(() => {
    expect run_command("--seed 1", input: "").stdout.contains("wade back, at a cost of 3 turns.")
  })
}

test "the rules say that a route may double back" with scenarios {
  with_program(() => {
    expect run_command("--seed 1", input: "rules\n").stdout.contains("A route may double back")
  })
}

test "the instructions fit in 80 columns" with scenarios {
  with_program(() => {
    for line in run_command("--seed 1", input: "help\nrules\n").stdout.lines() {
      expect line == line.first_bytes(80)
    }
  })
}

test "the computer beats a player who only wades" with scenarios {
  with_program(() => {
    lost = run_command("--seed 1", input: "wade\n".repeat(20))
    expect lost.exit_code == 0 and lost.stdout.ends_with("Otto wins, by 12 bricks to 0!\n")

    swapped = run_command("--seed 1 --ruby easy --otto human", input: "wade\n".repeat(20))
    expect swapped.stdout.ends_with("Ruby wins, by 12 bricks to 0!\n")
  })
}
