// Checks saving against a slow model, while someone else changes, moves and links the files.
import file_details
import io
import system { FakeDisk }
import ./saving { Refusal, Saver, held, turn_link }

with Fs, Disk, FileInfo, FileControl = FakeDisk.new()

// The model gives each file a number that's never used again. They're all in one folder, called x
// or y. The name l is sometimes a link to another file, and d to the folder.
type File = a | b | l
type Folder = x | y | d
type Version = Int where 0 <= it < 3

data Name { folder: Folder, file: File }

fn Name.text(self) -> Text { "{@folder.name}/{@file.name}" }

fn Name.path(self) -> Path { system.any_path(@text()) }

type Step =
  | save(File, is_through_d: Bool, Version)
  | swing(Version)
  | write(File, Version)  // This step and the rest are someone else's.
  | overwrite(File, Version)
  | remove(File)
  | link_l(is_to_a: Bool)
  | toggle_d
  | transfer(Transfer, is_to_a: Bool, does_l_follow: Bool)
  | rename_folder(does_d_follow: Bool)

type Transfer = move | duplicate | hard_link

// What this run left, and where. The place is none once a later file has been saved there.
data Saved { name: Name, place: Name?, number: Int, version: Version }

type Model {
  versions: List<Version> = [],  // what each file holds, by its number
  on_disk: Map<File, Int> = Map(),
  folder: Folder = :x,
  l_leads_to: File? = none,
  d_leads_to: Folder? = none,
  saved: List<Saved> = [],
  in_use: Name? = none,
}

fn Model.name_of(self, file: File) -> Name { Name { folder: @folder, file } }

fn Model.file_at(self, name: File) -> File {
  if name is :l { @l_leads_to else name } else { name }
}

fn Model.has_folder(self, name: Folder) -> Bool {
  name == @folder or (name is :d and @d_leads_to == @folder)
}

fn Model.number_at(self, name: Name?) -> Int? {
  given = try name
  if @has_folder(given.folder) { @on_disk.get(@file_at(given.file)) } else { none }
}

fn Model.still_reaches(self, saved: Saved) -> Bool {
  @number_at(saved.name) == saved.number or @number_at(saved.place) == saved.number
}

fn Model.put_new(edit self, file: File, version: Version) -> Int {
  @on_disk[file] = @versions.size
  @versions.push(version)
  @versions.size - 1
}

// Returns whether the save is made. A file is this run's if it's unchanged, and either it's where
// it was saved, or its last name or place still leads to that very file. A missing file is made by
// its own name, or by a link if it was this run's.
fn Model.save(edit self, name: Name, version: Version) -> Bool {
  (file, number) = (@file_at(name.file), @number_at(name))
  place = @name_of(file)
  (own, others) = (
    @saved.filter(saved => @is_own(saved, place)),
    @saved.filter(saved => not @is_own(saved, place)),
  )
  is_free = if number is some(found) {
    own.any(saved => saved.version == @versions[found])
  } else {
    file == name.file or not own.is_empty()
  }

  if not is_free or not @has_folder(name.folder) { return false }

  latest = Saved { name, place, number: @put_new(file, version), version }
  left = own.map(saved => if saved.place == place { Saved { ..saved, place: none } } else { saved })
  @saved = others + left.filter(saved => @still_reaches(saved)) + [latest]
  @in_use = name
  true
}

fn Model.is_own(self, saved: Saved, place: Name) -> Bool {
  saved.place == place or (@number_at(place) == saved.number and @still_reaches(saved))
}

fn Model.remove(edit self, name: File) {
  io.remove(@name_of(name).path())
  _ = @on_disk.swap_remove(name)
  if name is :l { @l_leads_to = none }
}

fn Model.link_l(edit self, file: File) {
  @remove(:l)
  turn_link(@name_of(:l).text(), file.name)
  @l_leads_to = file
}

fn Model.link_d(edit self) {
  turn_link("d", @folder.name)
  @d_leads_to = @folder
}

fn Model.transfer(edit self, how: Transfer, from: File, to: File) {
  number = @on_disk.get(from) else return
  (source, target) = (@name_of(from).path(), @name_of(to).path())
  @remove(to)
  match how {
    :move => {
      io.rename(source, target)
      _ = @on_disk.swap_remove(from)
      @on_disk[to] = number
    }
    :duplicate => {
      file_details.copy_with_times(source, target)
      _ = @put_new(to, @versions[number])
    }
    :hard_link => {
      file_details.make_hard_link(source, target)
      @on_disk[to] = number
    }
  }
}

fn succeeds_in(saving: fn() fails Refusal) -> Bool {
  saving() catch _ { return false }
  true
}

// Takes the step in the model, and for real.
fn Model.take_step(edit self, step: Step, edit saver: Saver) {
  match step {
    :save(file, is_through_d, version) => {
      name = if is_through_d { Name { folder: :d, file } } else { @name_of(file) }
      expect succeeds_in(() => saver.start(name.text(), name.path(), "{version}"))
        == @save(name, version)
    }
    :swing(version) => {
      name = @in_use else return
      expect succeeds_in(() => saver.keep_current("{version}")) == @save(name, version)
    }
    :write(file, version) => {
      io.save(@name_of(file).path(), "{version}")
      _ = @put_new(@file_at(file), version)
    }
    :overwrite(file, version) => {
      number = @number_at(@name_of(file)) else return
      io.open_to_write(@name_of(file).path()).write_at(0, "{version}")
      @versions[number] = version
    }
    :remove(file) => @remove(file)
    :link_l(is_to_a) => @link_l(if is_to_a { :a } else { :b })
    :toggle_d => {
      if @d_leads_to is none { return @link_d() }
      io.remove("d")
      @d_leads_to = none
    }
    :transfer(how, is_to_a, does_l_follow) => {
      (from, to): (File, File) = if is_to_a { (:b, :a) } else { (:a, :b) }
      @transfer(how, from, to)
      if does_l_follow { @link_l(to) }
    }
    :rename_folder(does_d_follow) => {
      renamed: Folder = if @folder is :x { :y } else { :x }
      io.rename(system.any_path(@folder.name), system.any_path(renamed.name))
      @folder = renamed
      if does_d_follow { @link_d() }
    }
  }
}

fn check_steps(steps: [Step]) {
  io.make_folders("x")
  var saver = Saver(), model = Model {}
  for step in steps {
    model.take_step(step, edit saver)
    for file in File.all {
      name = model.name_of(file)
      if model.number_at(name) is some(number) {
        expect held(name.text()) == "{model.versions[number]}"
      } else {
        expect io.stat(name.path()) is none
      }
    }

    expect (file_details.metadata(model.name_of(:l).path(), follow: false)?.kind == :link)
      == (model.l_leads_to is not none)
  }
}

test "whatever happens to files and links, a save replaces just what this run left there" (
  steps: [Step; 24],
) {
  check_steps(steps)
}

test "a game that starts out saved through both links replaces just what this run left" (
  steps: [Step; 12],
) {
  opening: List<Step> = [:save(:a, false, 0), :link_l(true), :toggle_d, :save(:l, true, 0)]
  check_steps(opening + steps)
}
