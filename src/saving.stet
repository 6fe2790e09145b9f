// Keeps a game's record in a file, without ever replacing a file that isn't this run's own.
import file_changes
import file_details
import io
import system

pub data Refusal { name: Text, reason: Text }

pub fn Refusal.message(self) -> Text { "Can't save to {@name}: {@reason}." }

// A file, and its name as the player gave it.
data Target { name: Text, path: Path }

// A file that this run saved or loaded, and what it may hold if nobody else has changed it since.
// That's one thing, unless a save has failed. It's known by its real place, as links can change.
data OwnFile { place: Text, stat: io.Stat?, contents: List<List<u8>> }

pub type Saver { in_use: Target? = none, own_files: List<OwnFile> = [] }

pub fn Saver.new() -> Saver { Saver {} }

// Allows a file that has been loaded to be replaced. It isn't in use until it's named for saving.
pub fn Saver.adopt(edit self, path: Path, contents: [u8]) {
  require @in_use is none

  @note(path, contents)
}

fn Saver.note(edit self, path: Path, contents: [u8]) {
  place = real_place(path)
  @own_files.push(OwnFile { place, stat: stat_of(path), contents: [copy contents] })
}

// Saves the record, and makes this the file in use. If it fails, the earlier file stays in use.
pub fn Saver.start(edit self, name: Str, path: Path, record: [u8]) {
  target = Target { name, path }
  @save(target, record)
  @in_use = target
}

// Saves the record to the file in use, if there is one.
pub fn Saver.keep_current(edit self, record: [u8]) {
  target = @in_use else return
  @save(target, record)
}

fn Saver.save(edit self, target: Target, record: [u8]) {
  own = @find_own(target.path)
  @write(target.path, record) catch e {
    if e.reason is :exists | :changed {
      fail Refusal { name: target.name, reason: "it already exists" }
    }

    // A failing disk can report an error for a save that it has made.
    if own is some(at) {
      @own_files[at].contents.push_unique(copy record)
    } else if @in_use?.name == target.name {
      @note(target.path, record)
    }

    fail Refusal { name: target.name, reason: "{e.reason}" }
  }

  // A save by a hard link makes a new file, and leaves the noted one as it was.
  if own is some(at) and @own_files[at].is_at(target.path) { _ = @own_files.remove(at) }
  @note(target.path, record)
}

fn Saver.write(self, path: Path, record: [u8]) {
  // It only replaces a file that it knows for this run's own, which holds what's noted for that
  // file.
  claim before file_changes.Snapshot.replace_if_unchanged(seen, replaced, _, _) {
    any Saver.find_own(_, checked) returned some(at) {
      identical(checked, replaced)
        and (seen.bytes is none
          or (seen.bytes is some(found) and @own_files[at].contents.has(found)))
    }
  }

  if not io.exists(path) { return io.save_new(path, record) }

  // A game can be loaded from a pipe, but reading that again would wait forever.
  if io.stat(path) is some(stat) and stat.kind != :file { fail io.error(path, :exists) }

  // A broken link counts as the missing file that it leads to, and the save goes through it.
  own = @own_files[@find_own(path) else fail io.error(path, :exists)]
  seen = file_changes.snapshot(path)
  if seen.bytes is some(found) and not own.contents.has(found) { fail io.error(path, :exists) }
  seen.replace_if_unchanged(path, record)
}

// The note for the file that's really at this path. Failing that, it may be a second name for the
// very file that was noted, such as a hard link.
fn Saver.find_own(self, path: Path) -> Int? {
  (place, stat) = (real_place(path), stat_of(path))
  @own_files.find_last_where(own => own.place == place)
    else @own_files.find_last_where(own => own.stat == stat and own.is_at(path))
}

// An earlier file that can't be reached any more mustn't stop a later one from being saved.
fn OwnFile.is_at(self, path: Path) -> Bool {
  io.is_same_file(system.any_path(@place), path) catch _ { false }
}

fn stat_of(path: Path) -> io.Stat? {
  io.stat(path) catch _ { none }
}

// The path of the file that a save would write, with no link in it, even if the file is missing.
// Below the working folder it's relative, so that it holds if that folder is renamed. What can't be
// followed stands for itself.
fn real_place(path: Path) -> Text {
  end = (file_details.resolve_link(path) catch _ { copy path }).display()
  name_at = (end.find_last('/') else -1) + 1
  (folder, name) = (system.any_path("{end[..name_at]}."), end[name_at..])
  "{io.real_path(folder)}/{name}".trim_prefix("{io.real_path(".")}/") catch _ { end }
}
