// The album's folder. This is the only module that writes or removes a file.
import file_trees
import io
import json { Json }
import ./album { Album, AlbumSize }
import ./pictures { Picture }
import ./problem { Problem }
import ./season { Season, is_permitted }
import ./season_folder

const record_name = ".fair-album"

// The names of the copies that this program may replace or remove. It goes wherever the album is
// shared, so it says nothing about children or their answers.
pub data Record { size: AlbumSize, names: List<Text> }
pub Record is Json { is_saved = true }

// What the folder held when it was inspected.
pub type Contents {
  pub readonly record: Record? = none,
  pub readonly copies: List<Text> = [],
  pub readonly strangers: List<Text> = [],  // whatever someone else put there
  unfinished: List<Text> = [],              // parts of pictures, from a run that was killed
}
  claim every name in @copies { @record is some(record) and record.names.has(name) }

pub fn Contents.empty() -> Contents { Contents {} }

pub fn inspect(folder: io.Folder) -> Contents {
  record = read_record(folder)
  var contents = Contents { record }
  for entry in folder.list() {
    if entry.stat.kind == :file and record is some(saved) and saved.names.has(entry.name) {
      contents.copies.push(entry.name)
    } else if file_trees.is_unfinished(entry.name) {
      contents.unfinished.push(entry.name)
    } else if not pictures.is_housekeeping(entry.name) {
      contents.strangers.push(entry.name)
    }
  }

  contents
}

fn read_record(folder: io.Folder) -> Record? {
  saved = folder.read(record_name) catch io.Error { reason: :missing, .. } { return none }
  json.decode_saved<Record>(saved) catch _ {
    fail Problem {
      message: "{folder.name_of(record_name)} is damaged. Start again with an empty folder",
    }
  }
}

spec fn is_of_permitted(season: Season, name: Str) -> Bool {
  any picture in season.pictures {
    picture.copy_name() == name and is_permitted(season.replies, picture)
  }
}

spec fn Contents.is_ours(self, name: Str) -> Bool {
  @unfinished.has(name) or (@record is some(record) and record.names.has(name))
}

// Returns the copies that aren't of a listed picture with permission.
pub fn Contents.forbidden(self, season: Season) -> List<Text> {
  claim every name in result { @copies.has(name) }
  claim every name in @copies { result.has(name) or is_of_permitted(season, name) }

  permitted = season.pictures.filter(picture => season.may_share(picture))
  names = permitted.map(picture => picture.copy_name())
  @copies.filter(name => not names.has(name))
}

// Takes out the forbidden copies. It needs no plan and no free space, so little can stop it.
pub fn withdraw(folder: io.Folder, contents: Contents, season: Season) {
  claim never uses files except [io.Folder.remove]
  claim before io.Folder.remove(_, name, _) { contents.is_ours(name) }
  claim if succeeds {
    every name in contents.copies {
      is_of_permitted(season, name)
        or any io.Folder.remove(_, removed, _) returned _ { removed == name }
    }
  }

  for name in contents.unfinished { folder.remove(name) }
  for name in contents.forbidden(season) { folder.remove(name) }
}

// Makes the folder hold just the album. The record covers every copy at every step, so that a run
// which is cut off can be finished, or revised, by the next.
pub fn fill(folder: io.Folder, contents: Contents, album: Album, originals: Path) {
  proved require contents.strangers.is_empty()
  claim never uses files except [files.read, io.Folder.remove, io.Folder.save]
  claim before io.Folder.remove(_, name, _) { contents.is_ours(name) }

  // Just the album's pictures are copied in, and every other copy is taken out.
  claim before copy_in(_, _, picture, _) { album.pictures.has(picture) }
  claim if succeeds {
    every picture in album.pictures {
      any copy_in(_, _, copied, _) returned _ { copied == picture }
    }
  }

  claim if succeeds {
    every name in contents.copies {
      album.pictures.any(picture => picture.copy_name() == name)
        or any io.Folder.remove(_, removed, _) returned _ { removed == name }
    }
  }

  names = album.pictures.map(picture => picture.copy_name())
  for name in contents.copies {
    if not names.has(name) { folder.remove(name) }
  }

  folder.save(record_name, json.encode(Record { size: album.size, names }))
  for picture in album.pictures { copy_in(folder, album.season, picture, originals) }
}

// An existing copy is compared, since a child may have been cropped out of the original.
fn copy_in(folder: io.Folder, season: Season, picture: Picture, originals: Path) {
  proved require is_permitted(season.replies, picture)

  name = picture.copy_name()
  original = season_folder.read_original(originals, picture)
  if folder.exists(name) and folder.read(name) == original { return }
  folder.save(name, original)
}
