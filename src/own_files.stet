// Knows which files are this run's own, which are the only ones that a save may replace.
//
// The run takes a note of each file that it saves or loads. What a path leads to is its own if:
// 1. A note is about it. Either it's at the note's place, or it's the very file that was noted, and
//    the note's name or place still leads there. The first lets an editor save the file again, and
//    the second follows a file that has moved, but not a copy of it. See `Note.is_about`.
// 2. Nobody has changed it. It holds just what that note says, or else it has been removed. See
//    `OwnFiles.read_if_own`.
import file_changes
import file_details
import io
import system

// Well below what a system lets one program have open, so that saving itself never runs out.
pub const max_open_files = 64

// A file as this run saved or loaded it. A file has one note, unless a save to it has failed.
pub type Note {
  path: Path,        // the name that it was saved or loaded by
  place: Text?,      // where it really was, until a later file is saved there
  stat: io.Stat?,    // has its number on the disk, which it keeps if it's moved
  handle: io.File?,  // While it's open, the disk can't give its number to a copy.
  pub readonly contents: List<u8>,
}

pub type OwnFiles { pub readonly notes: List<Note> = [] }

pub fn OwnFiles.new() -> OwnFiles { OwnFiles {} }

// What a path led to just before a save. Its indexes only hold until the notes next change.
pub type Lookup {
  pub readonly path: Path,
  pub readonly notes: List<Int>,  // the indexes of the notes that are about it
  stat: io.Stat?,
}

pub fn OwnFiles.look_up(self, path: Path) -> Lookup {
  claim result.notes.all(at => 0 <= at < @notes.size)

  (place, stat) = (real_place(path), stat_of(path))
  var notes = List<Int>()
  for at, note in @notes {
    if note.is_about(place, stat) { notes.push(at) }
  }

  Lookup { path, notes, stat }
}

// Reads what's at the path, if that's this run's own. A broken link counts as the missing file that
// it leads to.
pub fn OwnFiles.read_if_own(self, found: Lookup) -> file_changes.Snapshot? {
  // A game can be loaded from a pipe, but reading that again would wait forever.
  if io.stat(found.path) is some(stat) and stat.kind != :file { return none }
  if found.notes.is_empty() { return none }

  seen = file_changes.snapshot(found.path)
  if seen.bytes is some(held) and not found.notes.any(at => @notes[at].contents == held) {
    return none
  }

  seen
}

fn Note.is_about(self, place: Text, stat: io.Stat?) -> Bool {
  @place == place or (@is_very_file(stat) and @is_in_reach())
}

// Once a file is closed, only its size and time can tell it from a later one with the same number.
fn Note.is_very_file(self, found: io.Stat?) -> Bool {
  (some(stat), some(noted)) = (found, @stat) else return false
  if @handle is none { stat == noted } else { stat.is_same_file(noted) }
}

// Whether its name or its place still leads to the very file.
fn Note.is_in_reach(self) -> Bool {
  @is_very_file(stat_of(@path))
    or (@place is some(place) and @is_very_file(stat_of(system.any_path(place))))
}

// Whether the path may lead to something other than it did when it was looked up.
pub fn Lookup.may_have_changed(self) -> Bool {
  (io.stat(@path) != @stat) catch _ { true }
}

// Takes a note of the file that's at this path now.
pub fn OwnFiles.add(edit self, path: Path, contents: [u8]) {
  @make_room_for_handle()
  handle: io.File? = file_details.open_regular_file(path) catch _ { none }
  @notes.push(Note { path, place: real_place(path), stat: stat_of(path), handle, contents })
}

// Only the latest notes keep their files open. This closes the oldest of them, if there are already
// as many as there may be. Any note before that one has been closed in the same way.
fn OwnFiles.make_room_for_handle(edit self) {
  if @notes.size < max_open_files { return }
  oldest_open = @notes.size - max_open_files
  @notes[oldest_open].handle = none
}

// Drops the notes of the file that a save has just replaced. That file can outlive the save, if it
// has another hard link or had moved out of the way, and its note then only loses the place.
pub fn OwnFiles.forget_replaced(edit self, replaced: Lookup) {
  place = real_place(replaced.path)
  for at in reverse replaced.notes {
    if @notes[at].place == place { @notes[at].place = none }
    if not @notes[at].is_in_reach() { _ = @notes.remove(at) }
  }
}

// An earlier file that can't be reached any more mustn't stop a later one from being saved.
fn stat_of(path: Path) -> io.Stat? {
  io.stat(path) catch _ { none }
}

// The path of the file that a save would write, with no link in it, even if the file is missing.
// What can't be followed stands for itself.
fn real_place(path: Path) -> Text {
  file = (file_details.resolve_link(path) catch _ { copy path }).display()

  // A missing file has no real path, but its folder does.
  (folder, name) = folder_and_name(file)
  from_working_folder("{io.real_path(folder)}/{name}") catch _ { file }
}

fn folder_and_name(path: Str) -> (Path, Str) {
  (folder, some(name)) = path.cut_last('/') else return (".", path)

  // Without the "/.", the root folder would have an empty name.
  (system.any_path("{folder}/."), name)
}

// Makes a path relative if it's below the working folder, so that it holds if that's renamed.
fn from_working_folder(absolute: Str) -> Text { absolute.trim_prefix("{io.real_path(".")}/") }
