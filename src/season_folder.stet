// Reads the folder that has the lists and the original pictures. Nothing here writes to it.
import file_details
import io
import system
import unicode
import ./permissions
import ./pictures { Picture }
import ./season { Season }
import ./vetoes

pub fn load(season_path: Path) -> Season {
  Season.parse(
    io.read("{season_path}/{pictures.layout.file}"),
    io.read("{season_path}/{permissions.layout.file}"),
    read_if_present("{season_path}/{vetoes.layout.file}"),
  )
}

// A link to nothing is a failure, since the list that it led to may have vetoes.
fn read_if_present(path: Path) -> List<u8>? {
  if io.exists(path) { io.read(path) } else { none }
}

// If there's no list of vetoes, returns the first file, in byte order, that may be meant as one.
pub fn find_misnamed_vetoes(season_path: Path, season: Season) -> Text? {
  if io.exists("{season_path}/{vetoes.layout.file}") { return none }
  listed = Set.of(season.pictures.map(picture => unicode.name_key(picture.file)))
  for name in io.list_names(season_path).sorted_by(name => system.raw_name_bytes(name)) {
    if not name.lower_ascii().starts_with("veto") or listed.has(unicode.name_key(name)) { continue }

    // A link that can't be followed may lead to a list.
    stat = io.stat("{season_path}/{name}") catch _ { return name }
    if stat?.kind != :folder { return name }
  }

  none
}

// Returns the files of the pictures that may be shared, but are missing or empty.
pub fn find_missing(season_path: Path, season: Season) -> Set<Text> {
  var missing = Set<Text>()
  for picture in season.pictures {
    if not season.may_share(picture) { continue }
    if size_of_original(season_path, picture) is none { missing.add(picture.file) }
  }

  missing
}

// Returns the names of the album's files that a row leads to, by its path or by a link. They're
// given by `unicode.name_key`, since a disk may ignore case.
pub fn find_originals_in(album_path: Path, season_path: Path, season: Season) -> Set<Text> {
  var names = Set<Text>()
  if not io.is_within(album_path, season_path) { return names }
  for picture in season.pictures {
    target = file_details.resolve_inside_text(season_path, picture.file, :follow) catch e {
      // A path that leads nowhere, or can't be followed, mustn't hold up a withdrawal.
      if is_absent(e) or e.reason == :denied { continue }
      fail e
    }

    (parent, some(name)) = target.cut_last('/') else continue
    if season_path.inside(parent) is some(path) and io.is_same_file(path, album_path) {
      names.add(unicode.name_key(name))
    }
  }

  names
}

// Whether there's no file at a row's path, as opposed to one that can't be read. A loop of links is
// invalid.
fn is_absent(error: io.Error) -> Bool { error.reason is :missing | :not_folder | :invalid }

// What a row's file was found to be.
pub type Original =
  | missing     // There's no such file, or it's empty.
  | unreadable  // It may hold any picture.
  | skipped     // It's there, and its size showed that it needn't be read.
  | found(List<u8>)

// Looks at an original that the run can do without, and so never fails. `is_worth_reading` is given
// its size. For one that the album needs, use `size_of_original` and `read_original`.
pub fn examine_original(
  season_path: Path,
  picture: Picture,
  is_worth_reading: fn(Int) -> Bool,
) -> Original {
  {
    size = size_of_original(season_path, picture) else return :missing
    if is_worth_reading(size) {
      Original.found(read_original(season_path, picture))
    } else {
      :skipped
    }
  } catch e {
    if is_absent(e) { :missing } else { :unreadable }
  }
}

// Returns none if the file is missing, or is empty, as a failed transfer may leave it.
pub fn size_of_original(season_path: Path, picture: Picture) -> Int? {
  stat = try io.stat(path_of(season_path, picture))
  if stat.kind == :file and stat.size > 0 { stat.size } else { none }
}

// An empty file counts as missing here too.
pub fn read_original(season_path: Path, picture: Picture) -> List<u8> {
  claim if succeeds {
    last io.read(path, _) returned bytes
      and season_path.inside(picture.file) == path
      and bytes == result
  }

  path = path_of(season_path, picture)
  original = io.read(path)
  if original.is_empty() { fail io.error(path, :missing) }
  original
}

fn path_of(season_path: Path, picture: Picture) -> Path {
  season_path.inside(picture.file) else panic("a picture's path is checked as the list is read")
}
