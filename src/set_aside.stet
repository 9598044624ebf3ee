// The folder that keeps an edited copy once it has to leave the album. It's the only place in the
// season that's written to.
import file_details
import io
import unicode
import ./season { Season }
import ./withdrawal { Fate }

const folder_name = "set-aside"

pub type SetAside {
  path: Path,
  album_path: Path,
  taken: Set<Text>,  // paths that count as taken whatever the disk says, by `unicode.name_key`
}

// This doesn't touch the disk.
pub fn SetAside.new(season_path: Path, album_path: Path, season: Season) -> SetAside {
  // A file that arrived at a row's path would pass for its original, and so return to the album.
  taken = Set.of(season.pictures.map(picture => unicode.name_key(picture.file)))
  SetAside { path: "{season_path}/{folder_name}", album_path, taken }
}

// Returns what `keep` would, as far as that can be told without trying.
pub fn SetAside.foresee(edit self, name: Str) -> Fate {
  if @obstacle() is some(reason) { return :stuck(reason) }
  :kept_as("{folder_name}/{@reserve(name)}")
}

// Moves the album's file here.
pub fn SetAside.keep(edit self, name: Str) -> Fate {
  claim never uses files except [files.read, io.make_folders, move_new]
  claim before move_new(from, _) { from == file_in(old @album_path, name) }
  claim if succeeds {
    result is :stuck(_) or (result is :kept_as(_) and move_new returned _)
  }

  if @obstacle() is some(reason) { return :stuck(reason) }
  io.make_folders(@path)
  loop {
    new_name = @reserve(name)

    // A fill of another album may have just taken the name.
    move_new(
      file_in(@album_path, name),
      file_in(@path, new_name),
    ) catch io.Error { reason: :exists, .. } {
      continue
    }

    return :kept_as("{folder_name}/{new_name}")
  }
}

fn SetAside.obstacle(self) -> Text? {
  // A link could lead into the album, among the originals, or to some other folder that's shared.
  if file_details.metadata(@path, follow: false) is some(found) and found.kind != :folder {
    return "{folder_name} has to be a folder, and not a file or a link"
  }

  if io.is_same_file(@path, @album_path) { "{folder_name} is the album" } else { none }
}

// Chooses a free name, and won't choose it again.
fn SetAside.reserve(edit self, name: Str) -> Text {
  var number = 1
  loop {
    candidate = numbered(name, number)
    is_new = @taken.add(unicode.name_key("{folder_name}/{candidate}"))
    if is_new and not io.exists(file_in(@path, candidate)) { return candidate }
    number += 1
  }
}

fn file_in(folder: Path, name: Str) -> Path { "{folder}/{name}" }

fn numbered(name: Str, number: Int) -> Text {
  if number == 1 { return name }
  (stem, some(extension)) = name.cut_last('.') else return "{name}-{number}"
  "{stem}-{number}.{extension}"
}

fn move_new(from: Path, to: Path) {
  // Nothing is replaced, and the file is removed only once it has been copied.
  claim never uses files except [io.rename_new, file_details.copy_new, io.remove]
  claim before io.remove(removed, _) {
    removed == from and file_details.copy_new(from, to) returned _
  }

  claim if succeeds {
    io.rename_new(from, to) returned _ or io.remove(from) returned _
  }

  io.rename_new(from, to) catch io.Error { reason: :cross_device, .. } {
    file_details.copy_new(from, to)
    io.remove(from)
  }
}
