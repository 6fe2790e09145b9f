// Saving on a fake disk, case by case. saving_model.tests tries random steps against a slow model.
import file_details
import system { FakeDisk }
import ./own_files { max_open_files }

with Fs, Disk, FileInfo, FileControl = FakeDisk.new()

fn Saver.start_at(edit self, name: Str, record: Str) { @start(name, system.any_path(name), record) }

pub fn held(name: Str) -> Text { io.read_text(system.any_path(name)) }

// Makes a link, in place of whatever had its name.
pub fn turn_link(link: Str, target: Str) {
  io.remove(system.any_path(link))
  file_details.make_symlink(system.any_path(target), system.any_path(link))
}

fn saver_of(name: Str, record: Str) -> Saver {
  var saver = Saver()
  saver.start_at(name, record)
  saver
}

// Loads the file a by the link l.
fn saver_of_link() -> Saver {
  io.save("a", "1")
  turn_link("l", "a")
  var saver = Saver()
  saver.adopt("l", "1")
  saver
}

// Saves to a, then twice through a link to it, which is then removed.
fn saver_of_lost_link() -> Saver {
  var saver = saver_of("a", "old")
  file_details.make_symlink("a", "l")
  saver.start_at("l", "old")
  saver.keep_current("new")
  io.remove("l")
  saver
}

// Moves the file a to b, and turns the link l to it.
fn move_with_link() {
  io.rename("a", "b")
  turn_link("l", "b")
}

// Naming files

test "the file named last is kept current, and an earlier one can be named again" {
  var saver = Saver()
  saver.keep_current("0")
  expect io.list_names(".").is_empty()

  saver.start_at("a", "1")
  saver.keep_current("2")
  saver.start_at("b", "2")
  saver.keep_current("3")
  expect (held("a"), held("b")) == ("2", "3")

  file_details.make_symlink("a", "link")
  saver.start_at(each("a", "./a", "link"), "3")
  saver.keep_current("4")
  expect (held("a"), held("b")) == ("4", "3")
}

test "a name that something else has is refused, and the earlier file stays in use" {
  var saver = saver_of("game", "1")
  io.save("notes", "Buy flowers.")
  io.save("twin", "1")
  io.save("empty", "")
  io.make_folders("folder")
  file_details.make_symlink("notes", "link")
  file_details.make_symlink("nowhere", "broken")

  name = each("notes", "twin", "empty", "folder", "link", "broken")
  expect saver.start_at(name, "1") fails Refusal { reason: "it already exists", .. }
  saver.keep_current("2")
  expect ["game", "notes", "twin", "empty"].map(file => held(file))
    == ["2", "Buy flowers.", "1", ""]
  expect not io.exists("nowhere")
}

test "an earlier file that's out of reach doesn't stop a later one" {
  io.make_folders("stick")
  var saver = saver_of("stick/game", "1")
  saver.start_at("game", "1")
  Fs.denied = ["stick", "stick/game"]
  saver.keep_current("2")
  expect held("game") == "2"
}

// Files that someone else changes

test "a file that someone else has replaced is left alone, and one that's gone is made again" {
  var saver = saver_of("game", "1")
  io.save("game", "Buy flowers.")
  expect saver.keep_current("2") fails Refusal { name: "game", reason: "it already exists" }
  expect saver.start_at("game", "2") fails Refusal { name: "game", reason: "it already exists" }
  expect held("game") == "Buy flowers."

  io.remove("game")
  saver.keep_current("3")
  expect held("game") == "3"
}

test "a file that someone has changed to something that this run saved earlier is left alone" {
  var saver = saver_of("other", "0")
  saver.start_at("game", "1")
  saver.keep_current("2")
  saver.start_at("./game", "2")
  saver.keep_current("3")

  earlier = each("0", "1", "2")
  io.save("game", earlier)
  expect saver.keep_current("4") fails Refusal { reason: "it already exists", .. }
  expect saver.start_at("game", "4") fails Refusal { reason: "it already exists", .. }
  expect held("game") == earlier
}

test "a file that someone has changed to just what this run goes on to save is left alone" {
  var saver = saver_of("game", "1")
  io.save("game", "2")
  for record in ["2", "2", "3"] {
    expect saver.keep_current(record) fails Refusal { reason: "it already exists", .. }
  }

  expect held("game") == "2"
}

test "a file that someone has changed to just what a failed save held is left alone" {
  io.make_folders("saves")
  var saver = saver_of("saves/a", "1")
  io.rename("saves", "kept")
  expect saver.keep_current("2") fails Refusal { reason: "no such file or folder", .. }

  io.rename("kept", "saves")
  io.save("saves/a", "2")
  expect saver.keep_current("3") fails Refusal { reason: "it already exists", .. }
  expect held("saves/a") == "2"
}

// Links

test "an unchanged file is still this run's own once the link it was saved by is gone" {
  var saver = saver_of_lost_link()
  saver.start_at("a", "newer")
  expect held("a") == "newer"
}

test "a file that someone has changed is left alone once the link it was saved by is gone" {
  var saver = saver_of_lost_link()
  io.save("a", "old")
  expect saver.start_at("a", "new") fails Refusal { name: "a", reason: "it already exists" }
  expect held("a") == "old"
}

test "a hard link to a file is saved as a file of its own, and both stay this run's" {
  var saver = saver_of("a", "1")
  file_details.make_hard_link("a", "twin")
  saver.start_at("twin", "2")
  expect (held("a"), held("twin")) == ("1", "2")
  saver.start_at("a", "3")
  expect (held("a"), held("twin")) == ("3", "2")
}

test "a removed file is made again through a link, which is kept" {
  io.save("a", "1")
  file_details.make_symlink("a", "l")
  var saver = Saver()
  saver.adopt("l", "1")
  saver.start_at("l", "1")
  saver.keep_current("2")

  io.remove("a")
  if each(true, false) { saver.keep_current("3") } else { saver.start_at("l", "3") }
  expect held("a") == "3" and file_details.link_target("l") == "a".bytes
}

test "wherever the links to a removed file are, they make it again, and no other broken one does" {
  io.make_folders("games/old")
  var saver = saver_of("games/a", "1")
  io.remove("games/a")
  file_details.make_symlink("games", "folder")
  file_details.make_symlink("a", "games/near")

  (target, is_own) = each(
    ("../a", true),
    ("./../../games/a", true),
    ("../../folder/a", true),
    ("../near", true),
    ("a", false),
    ("../b", false),
    ("../../a", false),
    ("../a/a", false),
  )
  file_details.make_symlink(system.any_path(target), "games/old/l")
  if is_own {
    saver.start_at("games/old/l", "2")
    expect held("games/a") == "2"
  } else {
    expect saver.start_at("games/old/l", "2") fails Refusal { reason: "it already exists", .. }
    expect io.stat("games/old/l") is none and not io.exists("games/a")
  }

  expect file_details.link_target("games/old/l") == target.bytes
}

// Moved files and copies

test "a file that moves is still saved if its link follows, and the link is kept" {
  var saver = saver_of_link()
  is_in_use = each(true, false)
  if is_in_use { saver.start_at("l", "1") }

  move_with_link()
  if is_in_use { saver.keep_current("2") } else { saver.start_at("l", "2") }
  saver.keep_current("3")
  expect held("b") == "3" and file_details.link_target("l") == "b".bytes
  expect not io.exists("a")
}

test "a file whose folder moves is still saved if the folder's link follows" {
  io.make_folders("saves")
  turn_link("d", "saves")
  var saver = saver_of("d/a", "1")
  io.rename("saves", "kept")
  turn_link("d", "kept")
  saver.keep_current("2")
  expect held("kept/a") == "2" and file_details.link_target("d") == "kept".bytes
}

test "a file that's moved is followed by a link in its place, but a copy isn't" {
  var saver = saver_of("a", "1")
  io.rename("a", "moved")
  file_details.make_symlink("moved", "a")
  saver.keep_current("2")
  expect held("moved") == "2"

  io.remove("a")
  io.save("a", "1")
  expect saver.keep_current("3") fails Refusal { reason: "it already exists", .. }

  saver.start_at("moved", "3")
  io.copy_file("moved", "copied")
  io.remove("moved")
  file_details.make_symlink("copied", "moved")
  expect saver.keep_current("4") fails Refusal { reason: "it already exists", .. }
  expect (held("a"), held("copied")) == ("1", "3")
}

test "a moved file is left alone if it's changed, or a copy, or its name no longer leads to it" {
  var saver = saver_of_link()
  saver.start_at("l", "1")
  match each("changed", "copied", "unnamed") {
    "changed" => {
      move_with_link()
      io.open_to_write("b").write_at(0, "0")
    }
    "copied" => {
      io.copy_file("a", "b")
      turn_link("l", "b")
    }
    else => io.rename("a", "b")
  }

  theirs = held("b")
  saver.keep_current("2") catch _ {}
  expect saver.start_at("b", "2") fails Refusal { name: "b", reason: "it already exists" }
  expect held("b") == theirs
}

test "a copy in a moved file's old place is left alone, once the file is saved in its new one" {
  var saver = saver_of_link()
  move_with_link()
  io.copy_file("b", "a")
  saver.start_at("l", "2")
  expect saver.start_at("a", "2") fails Refusal { name: "a", reason: "it already exists" }
  expect (held("a"), held("b")) == ("1", "2")
}

test "a moved file stays this run's own, whatever else was saved in its old or its new place" {
  var saver = saver_of_link()
  saver.start_at("b", "0")
  move_with_link()
  saver.start_at("a", "2")
  saver.start_at("l", "3")
  expect (held("a"), held("b")) == ("2", "3")
}

test "only the latest files are kept open, and an earlier one is still followed" {
  var saver = saver_of_link()
  for number in 0..max_open_files { saver.start_at("game {number}", "1") }
  expect Fs.open_count() == max_open_files

  move_with_link()
  file_details.copy_with_times("b", "copied")
  turn_link("l", "copied")
  expect saver.start_at("l", "2") fails Refusal { reason: "it already exists", .. }

  turn_link("l", "b")
  saver.start_at("l", "2")
  expect (held("b"), held("copied")) == ("2", "1")
  expect Fs.open_count() == max_open_files
}

// A failing disk

test "a missing folder or a full disk is given as the reason, and the next save tries again" {
  var saver = saver_of("game", "1")
  expect saver.start_at("no/game", "1") fails Refusal { reason: "no such file or folder", .. }

  room = Fs.free_bytes
  Fs.free_bytes = 0
  expect saver.keep_current("2") fails Refusal { name: "game", reason: "the disk is full" }
  expect held("game") == "1"

  Fs.free_bytes = room
  saver.keep_current("3")
  expect held("game") == "3"
}

test "wherever the disk fails in a save, the file is whole, and is still this run's own" {
  var saver = saver_of("game", "old")
  Fs.failing_changes = [each(0..12)]
  saver.keep_current("new") catch _ {}
  expect held("game") is "old" | "new"

  Fs.failing_changes = []
  saver.keep_current("newer")
  expect held("game") == "newer"
}

test "wherever the disk fails in naming a file again or making it again, it's this run's own" {
  var saver = saver_of("game", "old")
  is_named_again = each(true, false)
  if not is_named_again { io.remove("game") }

  Fs.failing_changes = [each(0..20)]
  if is_named_again {
    saver.start_at("game", "new") catch _ {}
  } else {
    saver.keep_current("new") catch _ {}
  }

  Fs.failing_changes = []
  saver.keep_current("newer")
  expect held("game") == "newer"
}

test "wherever the disk fails in making a file in place of a link, it's this run's own" {
  var saver = saver_of_lost_link()
  Fs.failing_changes = [each(0..20)]
  saver.keep_current("newer") catch _ {}

  Fs.failing_changes = []
  saver.keep_current("newest")
  expect (held("a"), held("l")) == ("new", "newest")
}

test "wherever the disk fails in a save just before or after a move, the next save catches up" {
  var saver = saver_of_link()
  saver.start_at("l", "old")
  is_moved_first = each(true, false)
  if is_moved_first { move_with_link() }
  Fs.failing_changes = [each(0..12)]
  saver.keep_current("new") catch _ {}

  Fs.failing_changes = []
  if not is_moved_first { move_with_link() }
  saver.keep_current("newer")
  expect held("b") == "newer"
}
