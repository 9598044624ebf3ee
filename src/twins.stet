// Finds a picture that's listed under two names, such as one that's also in a folder of favorites.
import ./album { Album }
import ./fingerprint { fingerprint }
import ./pictures { Picture }
import ./season_folder

pub data Findings {
  // Files with the same bytes. The first is in the album, and the second is too or is forbidden.
  pairs: List<(Text, Text)> = [],

  // The forbidden files that can't be read, and may have the bytes of one that's in the album.
  unchecked: List<Text> = [],
}

pub fn find(album: Album, season_path: Path) -> Findings {
  var findings = Findings {}
  if album.pictures.is_empty() { return findings }
  forbidden = album.season.pictures.filter(picture => album.season.forbids(picture))

  // A season can be many gigabytes, so a file is read only if another has its size.
  var chosen_by_size = Map<Int, List<Picture>>(), forbidden_by_size = Map<Int, List<Picture>>()
  for picture in album.pictures { add_by_size(edit chosen_by_size, picture, season_path) }
  for picture in forbidden {
    add_by_size(edit forbidden_by_size, picture, season_path) catch e {
      if not season_folder.is_absent(e) { findings.unchecked.push(picture.file) }
    }
  }

  for size, chosen in chosen_by_size {
    findings.compare(chosen, forbidden_by_size.get(size) else [], season_path)
  }

  findings.unchecked.sort()
  findings
}

fn add_by_size(edit by_size: Map<Int, List<Picture>>, picture: Picture, season_path: Path) {
  size = season_folder.size_of_original(season_path, picture) else return
  by_size.get_or_insert(size, []).push(picture)
}

fn Findings.compare(edit self, chosen: [Picture], forbidden: [Picture], season_path: Path) {
  if chosen.size + forbidden.size < 2 { return }
  var chosen_files = Map<u64, Text>()
  for picture in chosen {
    first = chosen_files.get_or_insert(fingerprint_of(picture, season_path), picture.file)
    if first != picture.file { @pairs.push((first, picture.file)) }
  }

  for picture in forbidden {
    found = fingerprint_of(picture, season_path) catch e {
      if not season_folder.is_absent(e) { @unchecked.push(picture.file) }
      continue
    }

    if chosen_files.get(found) is some(file) { @pairs.push((file, picture.file)) }
  }
}

fn fingerprint_of(picture: Picture, season_path: Path) -> u64 {
  fingerprint(season_folder.read_original(season_path, picture))
}
