// Keeps a game's record in a file, without ever replacing a file that isn't this run's own.
import file_changes
import io
import system

pub data Refusal { name: Text, reason: Text }

pub fn Refusal.message(self) -> Text { "Can't save to {@name}: {@reason}." }

// A file, and its name as the player gave it.
data Target { name: Text, path: Path }

pub type Saver {
  in_use: Target? = none,
  own_paths: List<Path> = [],
  own_contents: Set<List<u8>> = Set(),  // so that what someone else puts at such a path is safe
}

pub fn Saver.new() -> Saver { Saver {} }

// Allows a file that has been loaded to be replaced. It isn't in use until it's named for saving.
pub fn Saver.adopt(edit self, path: Path, contents: [u8]) {
  @own_paths.push(path)
  @own_contents.add(copy contents)
}

// Saves the record, and makes this the file in use. If it fails, the earlier file stays in use.
pub fn Saver.start(edit self, name: Str, path: Path, record: Str) {
  target = Target { name, path }
  @save(target, record)
  @own_paths.push(path)
  @in_use = target
}

// Saves the record to the file in use, if there is one.
pub fn Saver.keep_current(edit self, record: Str) {
  if @in_use is some(target) { @save(target, record) }
}

fn Saver.save(edit self, target: Target, record: Str) {
  // This comes first, since a failing disk can report an error for a save that it has made.
  @own_contents.add(copy record.bytes)
  @write(target.path, record) catch e {
    fail Refusal { name: target.name, reason: explain(e.reason) }
  }
}

fn Saver.write(self, path: Path, record: Str) {
  // It only replaces a file at one of this run's paths, which holds what this run saved or loaded.
  claim before file_changes.Snapshot.replace_if_unchanged(seen, replaced, _, _) {
    (seen.bytes is none or (seen.bytes is some(found) and @own_contents.has(found)))
      and any Saver.is_own_path(_, checked) returned true { identical(checked, replaced) }
  }

  if not io.exists(path) { return io.save_new(path, record) }

  // A game can be loaded from a pipe, but reading that again would wait forever.
  if io.stat(path)?.kind != :file or not @is_own_path(path) { fail io.error(path, :exists) }

  seen = file_changes.snapshot(path)
  if seen.bytes is some(found) and not @own_contents.has(found) { fail io.error(path, :exists) }
  seen.replace_if_unchanged(path, record)
}

// An earlier file that can't be reached any more mustn't stop a later one from being saved.
fn Saver.is_own_path(self, path: Path) -> Bool {
  @own_paths.any(own => io.is_same_file(own, path) catch _ { false })
}

fn explain(reason: system.FsError) -> Text {
  if reason is :exists | :changed { "it already exists" } else { "{reason}" }
}
