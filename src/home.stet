// A store's folder, held open. A command that works through it stays in that one folder, even if
// another takes its name meanwhile.
import file_details
import io

pub const manifest_name = "manifest"

pub type Home {
  path: Path,
  held: io.Folder?,  // It's none only for a reader who may not list the folder.
  lock: io.Lock? = none,
}

// A user who may not list a folder can't hold it open, but may still read its files by their paths.
pub fn Home.to_read(path: Path) -> Home {
  held = io.Folder.open_to_read(path) catch io.Error { reason: :denied, .. } {
    return Home { path, held: none }
  }

  Home { path, held }
}

// Waits for any other writer, and returns the folder that has the name by then.
pub fn Home.to_change(path: Path) -> Home {
  loop {
    folder = io.Folder.open_to_edit(path)
    lock = folder.lock()
    home = Home { path, held: folder, lock }
    if home.has_its_name() { return home }
  }
}

pub fn Home.can_be_listed(self) -> Bool { @held is not none }

pub fn Home.folder(self) -> read io.Folder { @held else fail io.error(@path, :denied) }

pub fn Home.manifest_contents(self) -> List<u8> {
  if @held is some(folder) { return folder.read(@resolve(manifest_name)) }

  io.read("{@path}/manifest")  // It's spelled out, since a name that's data follows fewer links.
}

pub fn Home.open(self, name: Str) -> io.File {
  if @held is some(folder) { folder.open(@resolve(name)) } else { io.open("{@path}/{name}") }
}

// What a message calls one of its files.
pub fn Home.name_of(self, name: Str) -> Text {
  if @held is some(folder) { folder.name_of(name) } else { "{@path}/{name}" }
}

fn Home.has_its_name(self) -> Bool {
  io.stat(@path) is some(named) and @folder().stat() is some(held) and named.is_same_file(held)
}

// An open folder follows no link. So if `name` is a link to another of its files, this returns that
// file's name.
pub fn Home.resolve(self, name: Str) -> Text {
  if @folder().stat(name)?.kind != :link { return name }

  target = file_details.resolve_inside_text(@path, name, :follow)
  if not @has_its_name() { fail io.error(@path, :changed) }
  target
}

// Returns whether the file, which is open under this name, is this folder's alone to write to.
// Counting its names isn't enough, since a writer may outlast the folder that it started in. So a
// writer also locks the file, until it closes it.
pub fn Home.reserve(self, file: io.File, name: Str) -> Bool {
  file.lock(wait: 0s) catch io.Error { reason: :busy, .. } { return false }
  file_details.metadata_in(@folder(), name)?.links == 1
}
