// Keeps a game's record in a file. Every write replaces the whole file, or leaves it as it was.
import io
import system

// How long a write waits for another game that's writing the file, and may have been suspended.
const patience = 1s

type KeptFile {
  name: Text,
  path: Path,
  // What the file may hold if nothing else has changed it. There's only more than one version if a
  // write failed, and the file couldn't be read to see whether it landed.
  own_versions: List<List<u8>>,
  // Once a write has waited in vain, the next ones only try, or every move would be held up too.
  is_busy: Bool = false,
}

type NameTaken {}
type ChangedByAnother {}

fn KeptFile.create(name: Str, record: [u8]) -> KeptFile {
  claim if succeeds { result.name == name }

  // The person at the keyboard chooses the file, and it may be anywhere. Only `save_new` is sure
  // not to replace one, but it can fail for some other reason before it finds the name taken.
  path = system.any_path(name)
  if io.exists(path) { fail NameTaken {} }
  io.save_new(path, record, patience) catch io.Error { reason: :exists, .. } { fail NameTaken {} }

  KeptFile { name, path, own_versions: [copy record] }
}

fn KeptFile.write(edit self, record: [u8]) {
  claim @name == old @name

  path = @path
  var has_begun = false
  io.update(path, wait: if @is_busy { 0s } else { patience }, found => {
    if found is some(bytes) {
      if not @own_versions.has(copy bytes) { fail ChangedByAnother {} }
      @own_versions = [copy bytes]
    }

    has_begun = true
    copy record
  }) catch e {
    @is_busy = e is io.Error { reason: :busy, .. }
    if has_begun { @check_landing(record) }
    fail e
  }

  @is_busy = false
  @own_versions = [copy record]
}

// A write that fails may still have landed. This looks at once, since later it couldn't tell that
// from a change that something else has made.
fn KeptFile.check_landing(edit self, record: [u8]) {
  found = io.read(@path) catch e {
    if e.reason != :missing { @own_versions.push(copy record) }
    return
  }

  if found == record { @own_versions = [found] }
}

pub type Keeper { file: KeptFile? = none }

pub fn Keeper.new() -> Keeper { Keeper {} }

// `record` is what has just been read from the file.
pub fn Keeper.resume(name: Str, path: Path, record: [u8]) -> Keeper {
  Keeper { file: KeptFile { name, path, own_versions: [copy record] } }
}

fn Keeper.name(self) -> Text? { @file?.name }

// Answers the command `save NAME`.
pub fn Keeper.save(edit self, name: Str, record: Str) -> Text {
  // A save that's refused or fails doesn't change where the game is kept.
  claim @name() == (old self).name()
    or (@name() == name and result == "Keeping this game in {name}.")

  // Under any other name, it can only make a new file.
  claim if (old self).name() != name { io.update never called }

  if name.is_empty() { return "Name a file, as in: save game.txt" }

  @keep_in(name, record) catch e {
    return if e is NameTaken(_) {
      "{name} already exists. Choose another name."
    } else {
      apology(name)
    }
  }

  "Keeping this game in {name}."
}

fn Keeper.keep_in(edit self, name: Str, record: [u8]) {
  claim if succeeds { @name() == name } else { @name() == (old self).name() }

  if edit @file is some(file) and file.name == name {
    file.write(record)
  } else {
    @file = KeptFile.create(name, record)
  }
}

// Returns a warning if the write fails. The record is only made if the game is being kept.
pub fn Keeper.update(edit self, record: fn() -> Text) -> Text? {
  claim @name() == (old self).name()

  edit file = @file else return none
  file.write(record()) catch _ { return apology(file.name) }
  none
}

fn apology(name: Str) -> Text { "Couldn't save to {name}." }
