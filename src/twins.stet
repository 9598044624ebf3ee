// Finds a picture that's listed under two names, such as one that's also in a folder of favorites.
import ./album { Album }
import ./fingerprint { fingerprint }
import ./pictures { Picture }
import ./season_folder

pub data Findings {
  // Files with the same bytes. The first is in the album, and the second is too or is forbidden.
  pairs: List<(Text, Text)> = [],

  // The forbidden files that can't be read, and may have the bytes of one that's in the album.
  unchecked: List<Text> = [],
}

data Fingerprinted { file: Text, fingerprint: u64 }

// A season can be many gigabytes, so a file is read only if another has its size.
pub fn find(album: Album, season_path: Path) -> Findings {
  var findings = Findings {}
  if album.pictures.is_empty() { return findings }
  var chosen_by_size = Map<Int, List<Picture>>()
  for picture in album.pictures {
    size = season_folder.size_of_original(season_path, picture) else continue
    chosen_by_size.get_or_insert(size, []).push(picture)
  }

  var forbidden_by_size = Map<Int, List<Fingerprinted>>()
  for picture in album.season.pictures {
    if not album.season.forbids(picture) { continue }
    match season_folder.examine_original(season_path, picture, size => chosen_by_size.has(size)) {
      :missing | :skipped => {}
      :unreadable => findings.unchecked.push(picture.file)
      :found(bytes) => {
        forbidden = Fingerprinted { file: picture.file, fingerprint: fingerprint(bytes) }
        forbidden_by_size.get_or_insert(bytes.size, []).push(forbidden)
      }
    }
  }

  for size, chosen in chosen_by_size {
    findings.compare(chosen, forbidden_by_size.get(size) else [], season_path)
  }

  findings.unchecked.sort()
  findings
}

fn Findings.compare(edit self, chosen: [Picture], forbidden: [Fingerprinted], season_path: Path) {
  if chosen.size + forbidden.size < 2 { return }
  var chosen_files = Map<u64, Text>()
  for picture in chosen {
    original = season_folder.read_original(season_path, picture)
    first = chosen_files.get_or_insert(fingerprint(original), picture.file)
    if first != picture.file { @pairs.push((first, picture.file)) }
  }

  for each in forbidden {
    if chosen_files.get(each.fingerprint) is some(file) { @pairs.push((file, each.file)) }
  }
}
