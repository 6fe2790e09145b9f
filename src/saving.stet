// Keeps a game's record in a file, without ever replacing a file that isn't this run's own.
import file_changes
import io

pub data Refusal { name: Text, reason: Text }

pub fn Refusal.message(self) -> Text { "Can't save to {@name}: {@reason}." }

// A file, and its name as the player gave it.
data Target { name: Text, path: Path }

// A file that this run saved or loaded, and what it may hold if nobody else has changed it since.
// That's one thing, unless a save has failed.
data OwnFile { path: Path, contents: List<List<u8>> }

pub type Saver {
  in_use: Target? = none,
  own_files: List<OwnFile> = [],  // in the order they were named, so the one in use is last
}

pub fn Saver.new() -> Saver { Saver {} }

// Allows a file that has been loaded to be replaced. It isn't in use until it's named for saving.
pub fn Saver.adopt(edit self, path: Path, contents: [u8]) {
  require @in_use is none

  @own_files.push(OwnFile { path, contents: [copy contents] })
}

// Saves the record, and makes this the file in use. If it fails, the earlier file stays in use.
pub fn Saver.start(edit self, name: Str, path: Path, record: [u8]) {
  target = Target { name, path }
  @save(target, @find_own(path), record)
  @own_files.push(OwnFile { path, contents: [copy record] })
  @in_use = target
}

// Saves the record to the file in use, if there is one.
pub fn Saver.keep_current(edit self, record: [u8]) {
  target = @in_use else return
  last = @own_files.size - 1
  @save(target, last, record)
  @own_files[last].contents = [copy record]
}

// `own` is the file's place in `own_files`, if it has one.
fn Saver.save(edit self, target: Target, own: Int?, record: [u8]) {
  @write(target.path, record) catch e {
    if e.reason is :exists | :changed {
      fail Refusal { name: target.name, reason: "it already exists" }
    }

    // A failing disk can report an error for a save that it has made.
    if own is some(at) { @own_files[at].contents.push_unique(copy record) }
    fail Refusal { name: target.name, reason: "{e.reason}" }
  }
}

fn Saver.write(self, path: Path, record: [u8]) {
  // It only replaces a file at one of this run's paths, which holds what's noted for that file.
  claim before file_changes.Snapshot.replace_if_unchanged(seen, replaced, _, _) {
    any Saver.find_own(_, checked) returned some(at) {
      identical(checked, replaced)
        and (seen.bytes is none
          or (seen.bytes is some(found) and @own_files[at].contents.has(found)))
    }
  }

  if not io.exists(path) { return io.save_new(path, record) }

  // A game can be loaded from a pipe, but reading that again would wait forever.
  if io.stat(path)?.kind != :file { fail io.error(path, :exists) }
  own = @own_files[@find_own(path) else fail io.error(path, :exists)]

  seen = file_changes.snapshot(path)
  if seen.bytes is some(found) and not own.contents.has(found) { fail io.error(path, :exists) }
  seen.replace_if_unchanged(path, record)
}

// If a file was named more than once, only the latest note of its contents counts.
// An earlier file that can't be reached any more mustn't stop a later one from being saved.
fn Saver.find_own(self, path: Path) -> Int? {
  @own_files.find_last_where(own => io.is_same_file(own.path, path) catch _ { false })
}
