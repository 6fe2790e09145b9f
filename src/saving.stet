// Keeps a game's record in a file, without ever replacing a file that isn't this run's own.
import file_changes
import file_details
import io
import system

// Well below what a system lets one program have open, so that saving itself never runs out.
const max_open_files = 64

pub data Refusal { name: Text, reason: Text }

pub fn Refusal.message(self) -> Text { "Can't save to {@name}: {@reason}." }

// A file, and its name as the player gave it.
data Target { name: Text, path: Path }

// A file as this run saved or loaded it. A file has one note, unless a save to it has failed.
type OwnFile {
  path: Path,    // the name that it was saved or loaded by
  place: Text?,  // where it really was, until a later file is saved there
  stat: io.Stat?,
  handle: io.File?,  // While it's open, the disk can't give its number to a copy.
  contents: List<u8>,
}

pub type Saver { in_use: Target? = none, own_files: List<OwnFile> = [] }

pub fn Saver.new() -> Saver { Saver {} }

// Allows a file that has been loaded to be replaced. It isn't in use until it's named for saving.
pub fn Saver.adopt(edit self, path: Path, contents: [u8]) {
  require @in_use is none

  @note(path, contents)
}

fn Saver.note(edit self, path: Path, contents: [u8]) {
  if @own_files.size >= max_open_files {
    @own_files[@own_files.size - max_open_files].handle = none
  }

  handle: io.File? = file_details.open_regular_file(path) catch _ { none }
  @own_files.push(OwnFile { path, place: real_place(path), stat: stat_of(path), handle, contents })
}

// Saves the record, and makes this the file in use. If it fails, the earlier file stays in use.
pub fn Saver.start(edit self, name: Str, path: Path, record: [u8]) {
  target = Target { name, path }
  @save(target, record)
  @in_use = target
}

// Saves the record to the file in use, if there is one.
pub fn Saver.keep_current(edit self, record: [u8]) {
  target = @in_use else return
  @save(target, record)
}

fn Saver.save(edit self, target: Target, record: [u8]) {
  (notes, stat) = (@find_own(target.path), stat_of(target.path))
  @write(target.path, record) catch e {
    if e.reason is :exists | :changed {
      fail Refusal { name: target.name, reason: "it already exists" }
    }

    // A failing disk can report an error for a save that it has made.
    may_be_made = (io.stat(target.path) != stat) catch _ { true }
    is_own = not notes.is_empty() or @in_use?.name == target.name
    if may_be_made and is_own { @note(target.path, record) }

    fail Refusal { name: target.name, reason: "{e.reason}" }
  }

  // A noted file can outlive the save, if it has another hard link or had moved out of the way.
  place = real_place(target.path)
  for at in reverse notes {
    if @own_files[at].place == place { @own_files[at].place = none }
    if not @own_files[at].is_in_reach() { _ = @own_files.remove(at) }
  }

  @note(target.path, record)
}

fn Saver.write(self, path: Path, record: [u8]) {
  // It only replaces a file that it knows for this run's own, which holds what's noted for that
  // file.
  claim before file_changes.Snapshot.replace_if_unchanged(seen, replaced, _, _) {
    any Saver.find_own(_, checked) returned notes {
      identical(checked, replaced)
        and notes.size > 0
        and (seen.bytes is none
          or (seen.bytes is some(found) and notes.any(at => @own_files[at].contents == found)))
    }
  }

  if not io.exists(path) { return io.save_new(path, record) }

  // A game can be loaded from a pipe, but reading that again would wait forever.
  if io.stat(path) is some(stat) and stat.kind != :file { fail io.error(path, :exists) }

  // A broken link counts as the missing file that it leads to, and the save goes through it.
  notes = @find_own(path)
  if notes.is_empty() { fail io.error(path, :exists) }

  seen = file_changes.snapshot(path)
  if seen.bytes is some(found) and not notes.any(at => @own_files[at].contents == found) {
    fail io.error(path, :exists)
  }

  seen.replace_if_unchanged(path, record)
}

// The notes for the place that this path leads to, and for the very file that's there now.
fn Saver.find_own(self, path: Path) -> List<Int> {
  claim result.all(at => 0 <= at < @own_files.size)

  (place, stat) = (real_place(path), stat_of(path))
  var notes = List<Int>()
  for at, own in @own_files {
    if own.place == place or (own.is_very_file(stat) and own.is_in_reach()) { notes.push(at) }
  }

  notes
}

// Once a file is closed, only its size and time can tell it from a later one with the same number.
fn OwnFile.is_very_file(self, found: io.Stat?) -> Bool {
  (some(stat), some(noted)) = (found, @stat) else return false
  if @handle is none { stat == noted } else { stat.is_same_file(noted) }
}

// Whether its name or its place still leads to it.
fn OwnFile.is_in_reach(self) -> Bool {
  @is_very_file(stat_of(@path))
    or (@place is some(place) and @is_very_file(stat_of(system.any_path(place))))
}

// An earlier file that can't be reached any more mustn't stop a later one from being saved.
fn stat_of(path: Path) -> io.Stat? {
  io.stat(path) catch _ { none }
}

// The path of the file that a save would write, with no link in it, even if the file is missing.
// Below the working folder it's relative, so that it holds if that folder is renamed. What can't be
// followed stands for itself.
fn real_place(path: Path) -> Text {
  end = (file_details.resolve_link(path) catch _ { copy path }).display()
  name_at = (end.find_last('/') else -1) + 1
  (folder, name) = (system.any_path("{end[..name_at]}."), end[name_at..])
  "{io.real_path(folder)}/{name}".trim_prefix("{io.real_path(".")}/") catch _ { end }
}
