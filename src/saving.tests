import file_details
import system { FakeDisk }

with Fs, Disk, FileInfo, FileControl = FakeDisk.new()

fn Saver.start_at(edit self, name: Str, record: Str) { @start(name, system.any_path(name), record) }

fn saver_of(name: Str, record: Str) -> Saver {
  var saver = Saver()
  saver.start_at(name, record)
  saver
}

fn held(name: Str) -> Text { io.read_text(system.any_path(name)) }

test "the file named last is kept current, and an earlier one can be named again" {
  var saver = Saver()
  saver.keep_current("0")
  expect io.list_names(".").is_empty()

  saver.start_at("a", "1")
  saver.keep_current("2")
  saver.start_at("b", "2")
  saver.keep_current("3")
  expect (held("a"), held("b")) == ("2", "3")

  file_details.make_symlink("a", "link")
  saver.start_at(each("a", "./a", "link"), "3")
  saver.keep_current("4")
  expect (held("a"), held("b")) == ("4", "3")
}

test "whatever else has the name is left alone, and the earlier file stays in use" {
  var saver = saver_of("game", "1")
  io.save("notes", "Buy flowers.")
  io.save("twin", "1")
  io.save("empty", "")
  io.make_folders("folder")
  file_details.make_symlink("notes", "link")
  file_details.make_symlink("nowhere", "broken")

  name = each("notes", "twin", "empty", "folder", "link", "broken")
  expect saver.start_at(name, "1") fails Refusal { reason: "it already exists", .. }
  saver.keep_current("2")
  expect ["game", "notes", "twin", "empty"].map(file => held(file))
    == ["2", "Buy flowers.", "1", ""]
  expect not io.exists("nowhere")
}

test "a file that someone else has replaced is left alone, and one that's gone is made again" {
  var saver = saver_of("game", "1")
  io.save("game", "Buy flowers.")
  expect saver.keep_current("2") fails Refusal { name: "game", reason: "it already exists" }
  expect saver.start_at("game", "2") fails Refusal { name: "game", reason: "it already exists" }
  expect held("game") == "Buy flowers."

  io.remove("game")
  saver.keep_current("3")
  expect held("game") == "3"
}

test "so is one that they've changed to something that this run saved earlier" {
  var saver = saver_of("other", "0")
  saver.start_at("game", "1")
  saver.keep_current("2")
  saver.start_at("./game", "2")
  saver.keep_current("3")

  earlier = each("0", "1", "2")
  io.save("game", earlier)
  expect saver.keep_current("4") fails Refusal { reason: "it already exists", .. }
  expect saver.start_at("game", "4") fails Refusal { reason: "it already exists", .. }
  expect held("game") == earlier
}

test "so is one that they've changed to just what this run goes on to save" {
  var saver = saver_of("game", "1")
  io.save("game", "2")
  for record in ["2", "2", "3"] {
    expect saver.keep_current(record) fails Refusal { reason: "it already exists", .. }
  }

  expect held("game") == "2"
}

test "any other failure has its own reason, and the next save tries again" {
  var saver = saver_of("game", "1")
  expect saver.start_at("no/game", "1") fails Refusal { reason: "no such file or folder", .. }

  room = Fs.free_bytes
  Fs.free_bytes = 0
  expect saver.keep_current("2") fails Refusal { name: "game", reason: "the disk is full" }
  expect held("game") == "1"

  Fs.free_bytes = room
  saver.keep_current("3")
  expect held("game") == "3"
}

test "wherever the disk fails in a save, the file is whole, and is still this run's own" {
  var saver = saver_of("game", "old")
  Fs.failing_changes = [each(0..12)]
  saver.keep_current("new") catch _ {}
  expect held("game") is "old" | "new"

  Fs.failing_changes = []
  saver.keep_current("newer")
  expect held("game") == "newer"
}

test "that holds for a file that's named again, or made again" {
  var saver = saver_of("game", "old")
  is_named_again = each(true, false)
  if not is_named_again { io.remove("game") }

  Fs.failing_changes = [each(0..20)]
  if is_named_again {
    saver.start_at("game", "new") catch _ {}
  } else {
    saver.keep_current("new") catch _ {}
  }

  Fs.failing_changes = []
  saver.keep_current("newer")
  expect held("game") == "newer"
}

test "an earlier file that's out of reach doesn't stop a later one" {
  io.make_folders("stick")
  var saver = saver_of("stick/game", "1")
  saver.start_at("game", "1")
  Fs.denied = ["stick", "stick/game"]
  saver.keep_current("2")
  expect held("game") == "2"
}

// Saves to a, then twice through a link to it, which is then removed.
fn saver_of_lost_link() -> Saver {
  var saver = saver_of("a", "old")
  file_details.make_symlink("a", "l")
  saver.start_at("l", "old")
  saver.keep_current("new")
  io.remove("l")
  saver
}

test "a file that someone has changed is left alone once the link it was saved by is gone" {
  var saver = saver_of_lost_link()
  io.save("a", "old")
  expect saver.start_at("a", "new") fails Refusal { name: "a", reason: "it already exists" }
  expect held("a") == "old"
}

test "if nobody has changed it, it's still this run's own" {
  var saver = saver_of_lost_link()
  saver.start_at("a", "newer")
  expect held("a") == "newer"
}

// A slow model, which knows each file by where it really is. The name l is sometimes a link to
// another file, and d is sometimes a link to the folder that they're all in.
type File = a | b | l
type Version = Int where 0 <= it < 3

type Step =
  | save(File, is_through_d: Bool, Version)
  | swing(Version)
  | write(File, Version)  // This step and the rest are someone else's.
  | remove(File)
  | link_l(is_to_a: Bool)
  | toggle_d

type Model {
  on_disk: Map<File, Version> = Map(),
  last_saved: Map<File, Version> = Map(),
  l_leads_to: File? = none,
  has_d: Bool = false,
  in_use: (File, Bool)? = none,
}

fn Model.file_at(self, name: File) -> File {
  if name is :l { @l_leads_to else name } else { name }
}

// Returns whether the save is made. A missing file is made by its own name, or by a link if it was
// this run's.
fn Model.save(edit self, name: File, is_through_d: Bool, version: Version) -> Bool {
  file = @file_at(name)
  is_free = if @on_disk.has(file) {
    @on_disk.get(file) == @last_saved.get(file)
  } else {
    file == name or @last_saved.has(file)
  }

  if not is_free or (is_through_d and not @has_d) { return false }
  @on_disk[file] = version
  @last_saved[file] = version
  @in_use = (name, is_through_d)
  true
}

fn Model.remove(edit self, name: File) {
  io.remove(system.any_path(name.name))
  _ = @on_disk.swap_remove(name)
  if name is :l { @l_leads_to = none }
}

fn succeeds_in(saving: fn() fails Refusal) -> Bool {
  saving() catch _ { return false }
  true
}

// Takes the step in the model, and for real.
fn Model.take_step(edit self, step: Step, edit saver: Saver) {
  match step {
    :save(name, is_through_d, version) => {
      path = if is_through_d { "d/{name.name}" } else { name.name }
      expect succeeds_in(() => saver.start_at(path, "{version}"))
        == @save(name, is_through_d, version)
    }
    :swing(version) => {
      (name, is_through_d) = @in_use else return
      expect succeeds_in(() => saver.keep_current("{version}"))
        == @save(name, is_through_d, version)
    }
    :write(name, version) => {
      io.save(system.any_path(name.name), "{version}")
      @on_disk[@file_at(name)] = version
    }
    :remove(name) => @remove(name)
    :link_l(is_to_a) => {
      file: File = if is_to_a { :a } else { :b }
      @remove(:l)
      file_details.make_symlink(system.any_path(file.name), "l")
      @l_leads_to = file
    }
    :toggle_d => {
      if @has_d { io.remove("d") } else { file_details.make_symlink(".", "d") }
      @has_d = not @has_d
    }
  }
}

test "whatever happens to files and links, a save replaces just what this run left there" (
  steps: [Step; 24],
) {
  var saver = Saver(), model = Model {}
  for step in steps {
    model.take_step(step, edit saver)
    for name in File.all {
      if model.on_disk.get(model.file_at(name)) is some(version) {
        expect held(name.name) == "{version}"
      } else {
        expect io.stat(system.any_path(name.name)) is none
      }
    }

    expect (file_details.metadata("l", follow: false)?.kind == :link)
      == (model.l_leads_to is not none)
  }
}

test "a hard link to a file is saved as a file of its own, and both stay this run's" {
  var saver = saver_of("a", "1")
  file_details.make_hard_link("a", "twin")
  saver.start_at("twin", "2")
  expect (held("a"), held("twin")) == ("1", "2")
  saver.start_at("a", "3")
  expect (held("a"), held("twin")) == ("3", "2")
}

test "a file that's moved is followed by a link in its place, but a copy isn't" {
  var saver = saver_of("a", "1")
  io.rename("a", "moved")
  file_details.make_symlink("moved", "a")
  saver.keep_current("2")
  expect held("moved") == "2"

  io.remove("a")
  io.save("a", "1")
  expect saver.keep_current("3") fails Refusal { reason: "it already exists", .. }

  saver.start_at("moved", "3")
  io.copy_file("moved", "copied")
  io.remove("moved")
  file_details.make_symlink("copied", "moved")
  expect saver.keep_current("4") fails Refusal { reason: "it already exists", .. }
  expect (held("a"), held("copied")) == ("1", "3")
}

test "wherever the disk fails in making a file in place of a link, it's this run's own" {
  var saver = saver_of_lost_link()
  Fs.failing_changes = [each(0..20)]
  saver.keep_current("newer") catch _ {}

  Fs.failing_changes = []
  saver.keep_current("newest")
  expect (held("a"), held("l")) == ("new", "newest")
}

test "a removed file is made again through a link, which is kept" {
  io.save("a", "1")
  file_details.make_symlink("a", "l")
  var saver = Saver()
  saver.adopt("l", "1")
  saver.start_at("l", "1")
  saver.keep_current("2")

  io.remove("a")
  if each(true, false) { saver.keep_current("3") } else { saver.start_at("l", "3") }
  expect held("a") == "3" and file_details.link_target("l") == "a".bytes
}

test "wherever the links to a removed file are, they make it again, and no other broken one does" {
  io.make_folders("games/old")
  var saver = saver_of("games/a", "1")
  io.remove("games/a")
  file_details.make_symlink("games", "folder")
  file_details.make_symlink("a", "games/near")

  (target, is_own) = each(
    ("../a", true),
    ("./../../games/a", true),
    ("../../folder/a", true),
    ("../near", true),
    ("a", false),
    ("../b", false),
    ("../../a", false),
    ("../a/a", false),
  )
  file_details.make_symlink(system.any_path(target), "games/old/l")
  if is_own {
    saver.start_at("games/old/l", "2")
    expect held("games/a") == "2"
  } else {
    expect saver.start_at("games/old/l", "2") fails Refusal { reason: "it already exists", .. }
    expect io.stat("games/old/l") is none and not io.exists("games/a")
  }

  expect file_details.link_target("games/old/l") == target.bytes
}

fn turn_link(link: Str, target: Str) {
  io.remove(system.any_path(link))
  file_details.make_symlink(system.any_path(target), system.any_path(link))
}

// Loads the file a by the link l.
fn saver_of_link() -> Saver {
  io.save("a", "1")
  turn_link("l", "a")
  var saver = Saver()
  saver.adopt("l", "1")
  saver
}

fn move_with_link() {
  io.rename("a", "b")
  turn_link("l", "b")
}

test "a file that moves is still saved if its link follows, and the link is kept" {
  var saver = saver_of_link()
  is_in_use = each(true, false)
  if is_in_use { saver.start_at("l", "1") }

  move_with_link()
  if is_in_use { saver.keep_current("2") } else { saver.start_at("l", "2") }
  saver.keep_current("3")
  expect held("b") == "3" and file_details.link_target("l") == "b".bytes
  expect not io.exists("a")
}

test "so is one whose folder moves, if the folder's link follows" {
  io.make_folders("saves")
  turn_link("d", "saves")
  var saver = saver_of("d/a", "1")
  io.rename("saves", "kept")
  turn_link("d", "kept")
  saver.keep_current("2")
  expect held("kept/a") == "2" and file_details.link_target("d") == "kept".bytes
}
