// Reads the folder that has the two lists and the original pictures. Nothing here writes to it.
import io
import ./permissions
import ./pictures { Picture }
import ./season { Season }

pub fn load(folder: Path) -> Season {
  Season.parse(
    io.read("{folder}/{pictures.layout.file}"),
    io.read("{folder}/{permissions.layout.file}"),
  )
}

// Returns the files of the pictures that may be shared, but aren't there.
pub fn find_missing(folder: Path, season: Season) -> Set<Text> {
  var missing = Set<Text>()
  for picture in season.pictures {
    if not season.may_share(picture) { continue }
    if io.stat(path_of(folder, picture))?.kind != :file { missing.add(picture.file) }
  }

  missing
}

pub fn read_original(folder: Path, picture: Picture) -> List<u8> {
  claim if succeeds {
    last io.read(path, _) returned bytes and folder.inside(picture.file) == path and bytes == result
  }

  io.read(path_of(folder, picture))
}

fn path_of(folder: Path, picture: Picture) -> Path {
  folder.inside(picture.file) else panic("a picture's path is checked as the list is read")
}
