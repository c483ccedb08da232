// The two ways in which tests copy a catalog's folder.
import file_details
import io

// Does what `cp -r` does.
pub fn copy_folder(from: Path, to: Path) {
  io.make_folders(to)
  for name in io.list_names(from) { io.copy_file("{from}/{name}", "{to}/{name}") }
}

// Does what `cp -al` does.
pub fn link_folder(from: Path, to: Path) {
  io.make_folders(to)
  for name in io.list_names(from) { file_details.make_hard_link("{from}/{name}", "{to}/{name}") }
}
