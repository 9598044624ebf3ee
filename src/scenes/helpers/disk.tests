// Looks at the simulated machine's disk, and changes it in the ways that a plain write can't.
import file_details
import system
import server/scenarios { main_host }

pub fn files_on_disk() -> Map<Text, List<u8>> { main_host().edit_disk(disk => copy disk.files) }

pub fn has_folder(path: Str) -> Bool { main_host().edit_disk(disk => disk.is_folder(path)) }

pub fn has_set_aside() -> Bool { has_folder("season/set-aside") }

// Lists all that's in the album but its record.
pub fn in_album() -> Text {
  names =
    files_on_disk().keys().filter_map(path => path.strip_prefix("album/").map(name => "{name}"))
  names.filter(name => name != ".fair-album").sorted().join(" ")
}

pub fn set_mode(path: Path, mode: Int) {
  main_host().edit_disk(disk => {
    with Fs, Disk, FileInfo, FileControl = edit disk { file_details.chmod(path, mode) }
  })
}

pub fn make_link(target: Str, at: Path) {
  main_host().edit_disk(disk => {
    with Fs, Disk, FileInfo, FileControl = edit disk {
      file_details.make_symlink(system.any_path(target), at)
    }
  })
}
