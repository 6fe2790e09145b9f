// Keeps a game's record in a file, without ever replacing a file that isn't this run's own.
// own_files.stet says which those are.
import file_changes
import io
import system { FsError }
import ./own_files { Lookup, OwnFiles }

pub data Refusal { name: Text, reason: Text }

pub fn Refusal.message(self) -> Text { "Can't save to {@name}: {@reason}." }

// Why a file wasn't written.
type Obstacle = not_own | disk(FsError)

fn Obstacle.reason(self) -> Text {
  match self {
    :not_own => "it already exists"
    :disk(error) => "{error}"
  }
}

// A file, and its name as the player gave it.
data Target { name: Text, path: Path }

pub type Saver { in_use: Target? = none, own: OwnFiles = OwnFiles() }

pub fn Saver.new() -> Saver { Saver {} }

// Allows a file that has been loaded to be replaced. It isn't in use until it's named for saving.
pub fn Saver.adopt(edit self, path: Path, contents: [u8]) {
  require @in_use is none

  @own.add(path, contents)
}

// Saves the record, and makes this the file in use. If it fails, the earlier file stays in use.
pub fn Saver.start(edit self, name: Str, path: Path, record: [u8]) {
  target = Target { name, path }
  @save(target, record)
  @in_use = target
}

// Saves the record to the file in use, if there is one.
pub fn Saver.keep_current(edit self, record: [u8]) {
  target = @in_use else return
  @save(target, record)
}

fn Saver.save(edit self, target: Target, record: [u8]) {
  // It only replaces a file that it knows for this run's own, which holds what's noted for that
  // file.
  claim before file_changes.Snapshot.replace_if_unchanged(seen, replaced, _, _) {
    any OwnFiles.look_up(_, checked) returned found {
      identical(checked, replaced)
        and found.notes.size > 0
        and (seen.bytes is none
          or (seen.bytes is some(held)
            and found.notes.any(at => (old self).own.notes[at].contents == held)))
    }
  }

  found = @own.look_up(target.path)
  @write(found, record) catch obstacle {
    if obstacle is :disk(_) { @recover(target, found, record) }
    fail Refusal { name: target.name, reason: obstacle.reason() }
  }

  @own.forget_replaced(found)
  @own.add(target.path, record)
}

fn Saver.write(self, found: Lookup, record: [u8]) {
  {
    if not io.exists(found.path) { return io.save_new(found.path, record) }
    seen = @own.read_if_own(found) else fail Obstacle.not_own
    seen.replace_if_unchanged(found.path, record)
  } catch io.Error(e) {
    // These two mean that someone else has made or changed the file since it was looked at.
    fail if e.reason is :exists | :changed { Obstacle.not_own } else { Obstacle.disk(e.reason) }
  }
}

// A failing disk can report an error for a save that it has made. So the file gets a second note,
// and stays this run's own whichever record it holds.
fn Saver.recover(edit self, target: Target, found: Lookup, record: [u8]) {
  was_own = not found.notes.is_empty() or @in_use?.name == target.name
  if was_own and found.may_have_changed() { @own.add(target.path, record) }
}
