import file_details
import system { FakeDisk }

with Fs, Disk, FileInfo, FileControl = FakeDisk.new()

fn kept_in(name: Str, record: Str) -> Keeper {
  var keeper = Keeper.new()
  expect keeper.save(name, record) == "Keeping this game in {name}."
  keeper
}

test "nothing is written until a file is named" {
  var keeper = Keeper.new()
  expect keeper.save("", "one") == "Name a file, as in: save game.txt"
  expect keeper.update(() => "two") is none
  expect Fs.files.is_empty()
}

test "only the latest file is updated, and an earlier one counts as any other" {
  var keeper = kept_in("first", "one")
  expect keeper.save("first", "two") == "Keeping this game in first."
  expect keeper.save("second", "three") == "Keeping this game in second."
  expect keeper.save("first", "four") == "first already exists. Choose another name."
  expect keeper.update(() => "five") is none
  expect io.read_text("first") == "two" and io.read_text("second") == "five"
}

test "a refused or failed save harms nothing, and the game is kept where it was" {
  io.save("list", "sand")
  io.make_folders("shed")
  file_details.make_symlink("nowhere", "broken")
  var keeper = kept_in("game", "one")
  for name in ["list", "shed", "broken", "./game"] {
    expect keeper.save(name, "two") == "{name} already exists. Choose another name."
  }

  for name in ["list/game", "nowhere/game", "a\u{0}b"] {
    expect keeper.save(name, "two") == "Couldn't save to {name}."
  }

  expect keeper.update(() => "three") is none
  expect io.read_text("game") == "three" and io.read_text("list") == "sand"
  expect io.list_names(".") == ["broken", "game", "list", "shed"]
}

test "a full disk leaves the last record, and the next update catches up" {
  var keeper = kept_in("game", "one")
  Fs.free_bytes = 0
  expect keeper.update(() => "two") == "Couldn't save to game."
  expect keeper.save("game", "two") == "Couldn't save to game."
  expect io.read_text("game") == "one"

  Fs.free_bytes = 1_000_000
  expect keeper.update(() => "three") is none and io.read_text("game") == "three"
}

test "saving catches up whichever step of a write fails, even one after the file is replaced" {
  var keeper = kept_in("game", "one")
  Fs.failing_changes = [each(0..20)]
  for record in ["two", "three", "four"] {
    before = io.read_text("game")
    warning = keeper.update(() => record)
    now = io.read_text("game")
    expect now == record or (now == before and warning is not none)
  }

  Fs.failing_changes = []
  expect keeper.update(() => "five") is none and io.read_text("game") == "five"
}

test "saving catches up after a failed write, even if the file couldn't be read back" {
  var keeper = kept_in("game", "one")
  Fs.failing_calls = [each(0..60), 0, 0, 0, 0, 0, 0, 0, 0]
  _ = keeper.update(() => "two")

  Fs.failing_calls = []
  expect keeper.update(() => "three") is none and io.read_text("game") == "three"
}

test "another file that takes the name is left alone, and the record is made again once it's gone" {
  var keeper = kept_in("game", "one")
  io.save("list", "sand")
  io.remove("game")
  if each(true, false) {
    io.copy_file("list", "game")
  } else {
    file_details.make_symlink("list", "game")
  }

  expect keeper.update(() => "two") == "Couldn't save to game."
  expect keeper.save("game", "two") == "Couldn't save to game."
  expect io.read_text("game") == "sand" and io.read_text("list") == "sand"

  io.remove("game")
  expect keeper.update(() => "three") is none and io.read_text("game") == "three"
}

// There are few versions, so that the file is often changed to one that the game has written too.
type Version = one | two | three
type Event = update(Version) | save(Version) | fail_at(step: u8, Version) | change(Version) | remove

fn contents() -> Text? {
  if io.exists("game") { io.read_text("game") } else { none }
}

test "the file is only replaced if it's just as the game left it, whatever has failed" (
  events: List<Event>,
) {
  var keeper = kept_in("game", "one"), as_left = "one"
  for event in events {
    before = contents()
    (version, is_saved) = match event {
      :update(version) => (version, keeper.update(() => version.name) is none)
      :save(version) => (version, keeper.save("game", version.name) != "Couldn't save to game.")
      :fail_at(step, version) => {
        Fs.failing_changes = [step % 8]
        (version, keeper.update(() => version.name) is none)
      }
      :change(version) => {
        io.save("game", version.name)
        continue
      }
      :remove => {
        io.remove("game")
        continue
      }
    }

    Fs.failing_changes = []
    if before is not none and before != as_left {
      expect not is_saved and contents() == before
    } else {
      expect is_saved or event is :fail_at(_, _)
      expect contents() == version.name or (not is_saved and contents() == before)
      as_left = contents() else as_left
    }
  }
}
