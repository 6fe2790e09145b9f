import file_details
import system { FakeDisk }

with Fs, Disk, FileInfo, FileControl = FakeDisk.new()

fn Saver.start_at(edit self, name: Str, record: Str) { @start(name, system.any_path(name), record) }

fn saver_of(name: Str, record: Str) -> Saver {
  var saver = Saver()
  saver.start_at(name, record)
  saver
}

fn held(name: Str) -> Text { io.read_text(system.any_path(name)) }

test "the file named last is kept current, and an earlier one can be named again" {
  var saver = Saver()
  saver.keep_current("0")
  expect io.list_names(".").is_empty()

  saver.start_at("a", "1")
  saver.keep_current("2")
  saver.start_at("b", "2")
  saver.keep_current("3")
  expect (held("a"), held("b")) == ("2", "3")

  file_details.make_symlink("a", "link")
  saver.start_at(each("a", "./a", "link"), "3")
  saver.keep_current("4")
  expect (held("a"), held("b")) == ("4", "3")
}

test "whatever else has the name is left alone, and the earlier file stays in use" {
  var saver = saver_of("game", "1")
  io.save("notes", "Buy flowers.")
  io.save("twin", "1")
  io.save("empty", "")
  io.make_folders("folder")
  file_details.make_symlink("notes", "link")
  file_details.make_symlink("nowhere", "broken")

  name = each("notes", "twin", "empty", "folder", "link", "broken")
  expect saver.start_at(name, "1") fails Refusal { reason: "it already exists", .. }
  saver.keep_current("2")
  expect ["game", "notes", "twin", "empty"].map(file => held(file))
    == ["2", "Buy flowers.", "1", ""]
  expect not io.exists("nowhere")
}

test "a file that someone else has replaced is left alone, and one that's gone is made again" {
  var saver = saver_of("game", "1")
  io.save("game", "Buy flowers.")
  expect saver.keep_current("2") fails Refusal { name: "game", reason: "it already exists" }
  expect saver.start_at("game", "2") fails Refusal { name: "game", reason: "it already exists" }
  expect held("game") == "Buy flowers."

  io.remove("game")
  saver.keep_current("3")
  expect held("game") == "3"
}

test "so is one that they've changed to something that this run saved earlier" {
  var saver = saver_of("other", "0")
  saver.start_at("game", "1")
  saver.keep_current("2")
  saver.start_at("./game", "2")
  saver.keep_current("3")

  earlier = each("0", "1", "2")
  io.save("game", earlier)
  expect saver.keep_current("4") fails Refusal { reason: "it already exists", .. }
  expect saver.start_at("game", "4") fails Refusal { reason: "it already exists", .. }
  expect held("game") == earlier
}

test "so is one that they've changed to just what this run goes on to save" {
  var saver = saver_of("game", "1")
  io.save("game", "2")
  for record in ["2", "2", "3"] {
    expect saver.keep_current(record) fails Refusal { reason: "it already exists", .. }
  }

  expect held("game") == "2"
}

test "any other failure has its own reason, and the next save tries again" {
  var saver = saver_of("game", "1")
  expect saver.start_at("no/game", "1") fails Refusal { reason: "no such file or folder", .. }

  room = Fs.free_bytes
  Fs.free_bytes = 0
  expect saver.keep_current("2") fails Refusal { name: "game", reason: "the disk is full" }
  expect held("game") == "1"

  Fs.free_bytes = room
  saver.keep_current("3")
  expect held("game") == "3"
}

test "wherever the disk fails in a save, the file is whole, and is still this run's own" {
  var saver = saver_of("game", "old")
  Fs.failing_changes = [each(0..12)]
  saver.keep_current("new") catch _ {}
  expect held("game") is "old" | "new"

  Fs.failing_changes = []
  saver.keep_current("newer")
  expect held("game") == "newer"
}

test "that holds for a file that's named again, or made again" {
  var saver = saver_of("game", "old")
  is_named_again = each(true, false)
  if not is_named_again { io.remove("game") }

  Fs.failing_changes = [each(0..20)]
  if is_named_again {
    saver.start_at("game", "new") catch _ {}
  } else {
    saver.keep_current("new") catch _ {}
  }

  Fs.failing_changes = []
  saver.keep_current("newer")
  expect held("game") == "newer"
}

test "an earlier file that's out of reach doesn't stop a later one" {
  io.make_folders("stick")
  var saver = saver_of("stick/game", "1")
  saver.start_at("game", "1")
  Fs.denied = ["stick", "stick/game"]
  saver.keep_current("2")
  expect held("game") == "2"
}

// Saves to a, then twice through a link to it, which is then removed.
fn saver_of_lost_link() -> Saver {
  var saver = saver_of("a", "old")
  file_details.make_symlink("a", "l")
  saver.start_at("l", "old")
  saver.keep_current("new")
  io.remove("l")
  saver
}

test "a file that someone has changed is left alone once the link it was saved by is gone" {
  var saver = saver_of_lost_link()
  io.save("a", "old")
  expect saver.start_at("a", "new") fails Refusal { name: "a", reason: "it already exists" }
  expect held("a") == "old"
}

test "if nobody has changed it, it's still this run's own" {
  var saver = saver_of_lost_link()
  saver.start_at("a", "newer")
  expect held("a") == "newer"
}
