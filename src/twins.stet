// Finds a picture that's listed under two names, such as one that's also in a folder of favorites.
import xxh
import ./album { Album }
import ./pictures { Picture }
import ./season_folder

// Returns pairs of files with the same bytes. The first is in the album. The second is in it too,
// or else its row names a child who lacks permission, or a veto covers it.
pub fn find(album: Album, originals: Path) -> List<(Text, Text)> {
  refused = album.season.pictures.filter(picture => {
    album.season.is_vetoed(picture)
      or (picture.children is not none and not album.season.has_every_yes(picture))
  })

  // A season can be many gigabytes, so a file is read only if another has its size.
  var chosen_by_size = Map<Int, List<Picture>>(), refused_by_size = Map<Int, List<Picture>>()
  for picture in album.pictures { add_by_size(edit chosen_by_size, picture, originals) }
  for picture in refused {
    add_by_size(edit refused_by_size, picture, originals) catch e {
      if not season_folder.leads_nowhere(e) { fail e }
    }
  }

  var pairs = List<(Text, Text)>()
  for size, chosen in chosen_by_size {
    pairs.append(find_among(chosen, refused_by_size.get(size) else [], originals))
  }

  pairs
}

fn add_by_size(edit by_size: Map<Int, List<Picture>>, picture: Picture, originals: Path) {
  size = season_folder.size_of_original(originals, picture) else return
  by_size.get_or_insert(size, []).push(picture)
}

fn find_among(chosen: [Picture], refused: [Picture], originals: Path) -> List<(Text, Text)> {
  var pairs = List<(Text, Text)>(), chosen_files = Map<u64, Text>()
  if chosen.size + refused.size < 2 { return pairs }
  for picture in chosen {
    first = chosen_files.get_or_insert(fingerprint(picture, originals), picture.file)
    if first != picture.file { pairs.push((first, picture.file)) }
  }

  for picture in refused {
    found = fingerprint(picture, originals) catch e {
      if season_folder.leads_nowhere(e) { continue }
      fail e
    }

    if chosen_files.get(found) is some(file) { pairs.push((file, picture.file)) }
  }

  pairs
}

fn fingerprint(picture: Picture, originals: Path) -> u64 {
  xxh.xxh64(season_folder.read_original(originals, picture))
}
