// Saving and resuming through the whole program, with other games at work and with things failing.
import sim
import tasks
import server/scenarios {
  CommandResult, HostProcess, becomes_true, read_file, run_command, start_command, write_file,
}
import ./fixtures { opening }
import ./program { with_program }

const two_people = "planks record\nseed 1\nruby human\notto human\n"

// Types a line, and returns what's printed up to the next prompt.
fn ask(game: HostProcess, line: Str) -> Text {
  expect becomes_true(1s, () => game.stdout().contains("Your move"))
  told = game.stdout().size
  game.type_text("{line}\n")
  expect becomes_true(2s, () => game.stdout()[told..].contains("Your move"))
  Text(game.stdout()[told..])
}

test "the file is up to date whenever a move, an undo or a redo has been told" with scenarios {
  with_program(() => {
    game = start_command("--seed 1")
    for (line, told, moves) in [
      ("save game.txt", "Keeping this game in game.txt.", ""),
      ("wheel f 3", "Otto winches", "wheel yard-c-f 3\nlift b-c long\n"),
      ("undo", "Took back", ""),
      ("redo", "Put back", "wheel yard-c-f 3\nlift b-c long\n"),
    ] {
      game.type_text("{line}\n")
      expect becomes_true(1s, () => game.stdout().contains(told))
      expect read_file("game.txt") == opening + moves
    }

    game.close_input()
    expect game.wait_for_exit(1s) == 0
  })
}

test "a kept file that's restored from a copy is left alone" with scenarios {
  with_program(() => {
    game = start_command("--seed 1")
    for line in ["wheel f 3", "save game.txt"] { _ = ask(game, line) }
    rescued = read_file("game.txt") else panic("it was just saved")
    _ = ask(game, "undo")
    write_file("game.txt", rescued)

    expect ask(game, "wade").contains("\nCouldn't save to game.txt.\n")
    expect read_file("game.txt") == rescued
  })
}

test "a kept file is left alone if its last line is deleted, or a second game undoes a move"
    with scenarios {
  with_program(() => {
    game = start_command("--seed 1 --otto human")
    for line in ["save game.txt", "wheel f 3", "wheel a 3"] { _ = ask(game, line) }
    shorter = "{two_people}wheel yard-c-f 3\n"
    if each(true, false) {
      write_file("game.txt", shorter)
    } else {
      expect run_command("--resume game.txt", input: "undo\n").exit_code == 0
    }

    expect ask(game, "wheel y").contains("\nCouldn't save to game.txt.\n")
    expect read_file("game.txt") == shorter
  })
}

test "a bad or unreadable record prints only its fault, and is left as it is" with scenarios {
  with_program(() => {
    write_file("bad.txt", "{opening}\nlay c-f\n")
    expect run_command("--resume bad.txt", input: "wade\n") == CommandResult {
      exit_code: 2,
      stderr: "planks: line 6: You have no plank to lay. Lift one first.\n",
    }

    expect read_file("bad.txt") == "{opening}\nlay c-f\n"

    write_file("bytes.txt", concat([opening, "wade ", [0xff]]))
    expect run_command("--resume bytes.txt")
      == CommandResult { exit_code: 2, stderr: "planks: line 5: That isn't a move.\n" }

    for name in ["missing.txt", "."] {
      unread = run_command("--resume {name}")
      expect unread.exit_code == 2 and unread.stdout == "" and unread.stderr.starts_with("planks: ")
    }
  })
}

test "a resumed game is kept under its name, with its new players" with scenarios {
  with_program(() => {
    write_file("game.txt", "{opening}Wheel f 3")
    looked = run_command("--resume game.txt --otto human", input: "history\nmud\n")
    expect looked.stdout.contains("\nResumed game.txt after 1 move.\n\n YARD")
    expect read_file("game.txt") == "{opening}Wheel f 3"

    played = run_command("--resume game.txt --otto human", input: "wade\nsave game.txt\n")
    expect played.stdout.contains("Keeping this game in game.txt.")
    expect read_file("game.txt") == opening.replace("normal", "human") + "wheel yard-c-f 3\nwade\n"
  })
}

test "two computers finish a record as they would have, from any of its moves" with scenarios {
  with_program(() => {
    write_file("whole.txt", "planks record\nseed 8\nruby easy\notto easy\n")
    resumed = run_command("--resume whole.txt").stdout
    expect resumed.replace("Resumed whole.txt after 0 moves.\n", "")
      == run_command("--seed 8 --ruby easy --otto easy").stdout

    whole = read_file("whole.txt") else panic("it was just written")
    for lines in 4..=whole.lines().size {
      write_file("part.txt", whole.lines()[..lines].join("\n") + "\n")
      finished = run_command("--resume part.txt").stdout
      expect resumed.ends_with(finished.lines()[6..].join("\n") + "\n")
      expect read_file("part.txt") == whole
    }
  })
}

test "a kill, a power cut or a failing disk leaves whole records, and other files alone"
    with scenarios {
  with_program(() => {
    (one, two) = ("{two_people}wade\n", "{two_people}wade\nlift rack medium\n")
    write_file("list.txt", "sand\n")
    write_file("old.txt", two_people)
    ended = simulate(() => {
      run_command("--resume old.txt", input: "wade\nsave list.txt\nsave new.txt\nlift rack\nundo\n")
    })

    expect read_file("list.txt") == "sand\n"
    expect read_file("old.txt") is some(earlier) and [two_people, one, two].has(earlier)
    if read_file("new.txt") is some(later) { expect later == one or later == two }
    if ended.exit_code == 0 and not ended.stdout.contains("Couldn't save") {
      expect read_file("old.txt") == one and read_file("new.txt") == one
    }
  })
}

test "of two games saved under one name at once, only one gets it" with scenarios {
  with_program(() => {
    runs = simulate(only: [], () => tasks.map([1, 2], seed => {
      began = Clock.monotonic()
      output = run_command("--seed {seed}", input: "save game.txt\n").stdout
      (output, Clock.monotonic() - began)
    }))

    // The other only gives up without a reason if it has waited a second for the first.
    kept = runs.find_where(run => run.0.contains("Keeping")) else panic("one is first")
    (output, time_taken) = runs[1 - kept]
    expect output.contains("game.txt already exists. Choose another name.")
      or (time_taken >= 1s and output.contains("Couldn't save to game.txt."))
    expect read_file("game.txt") == opening.replace("seed 1", "seed {kept + 1}")
  })
}

test "of two games resumed from one file, the second to move says so and plays on" with scenarios {
  with_program(() => {
    write_file("game.txt", two_people)
    moves = ["wade\n", "lift rack medium\n"]
    games = moves.map(_ => start_command("--resume game.txt"))
    expect becomes_true(1s, () => games.all(game => game.stdout().contains("Your move, Ruby")))

    simulate(only: [], () => {
      for i, game in games { game.type_text(moves[i]) }
      expect becomes_true(1m, () => games.all(game => game.stdout().contains("Your move, Otto")))
    })

    kept =
      games.find_where(game => not game.stdout().contains("Couldn't")) else panic("one is first")
    expect games[1 - kept].stdout()
      .ends_with("\nCouldn't save to game.txt.\nTurn 1. Your move, Otto (&).\n")
    expect read_file("game.txt") == two_people + moves[kept]
  })
}

// Suspends a command before one of its file operations, while `meanwhile` runs, and then lets it
// end. This is tried at each operation, and returns none when there are no more.
fn suspending<T>(arguments: Str, input: Str, meanwhile: concurrent fn() -> T) -> T? {
  operation = each(1..=50)
  (_, outcome) = sim.pause_at_file_operation(
    operation,
    1m,
    () => run_command(arguments, input),
    _ => meanwhile(),
  )
  if operation == 50 { expect outcome is none }

  outcome
}

test "a game that's suspended as it writes doesn't hold up another on that file" with scenarios {
  with_program(() => {
    write_file("game.txt", two_people)
    _ = suspending("--resume game.txt", "lift rack\n", () => {
      before = read_file("game.txt") else panic("it's never removed")
      told = ask(start_command("--resume game.txt"), "wade")
      expect told.contains(" wades back to the yard")
      expect read_file("game.txt")
        == if told.contains("\nCouldn't save to game.txt.\n") { before } else { before + "wade\n" }
    })
  })
}

test "a game that's suspended in its first save doesn't hold up another under that name"
    with scenarios {
  with_program(() => {
    _ = suspending("--seed 2", "save game.txt\n", () => {
      told = ask(start_command("--seed 1"), "save game.txt")
      expect told.starts_with("Keeping") == (read_file("game.txt") == opening)
    })
  })
}

test "the computer's replies don't each wait for a busy file, and saving catches up later"
    with scenarios {
  with_program(() => {
    write_file("game.txt", opening)

    // This save writes the same record, so it changes nothing when it's let go.
    game = suspending("--resume game.txt", "save game.txt\n", () => {
      second = start_command("--resume game.txt")
      expect ask(second, "wade").count("\nCouldn't save to game.txt.\n") is 0 | 4
      _ = ask(second, "undo")
      second
    }) else return

    expect not ask(game, "wheel f 3").contains("Couldn't")
    expect read_file("game.txt") == "{opening}wheel yard-c-f 3\nlift b-c long\n"
  })
}
