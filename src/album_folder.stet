// The album's folder. This is the only module that writes or removes a file.
import file_trees
import io
import json { Json }
import unicode
import xxh
import ./album { Album, AlbumSize }
import ./pictures { Picture }
import ./problem { Problem }
import ./season { Season, is_permitted }
import ./season_folder

const record_name = ".fair-album"

// Anything else that's hidden may hold a picture, as an editor's backup or Thumbs.db does.
const pictureless: List<Text> = [record_name, ".DS_Store", "desktop.ini"]

// The album's picks, and what their copies hold. A name alone doesn't show whose a file is, since
// its copy may have been removed or never made. The record goes wherever the album is shared, so it
// says nothing about children or their answers.
pub data Record { size: AlbumSize, names: List<Text>, fingerprints: Map<Text, u64> = Map() }
pub Record is Json { is_saved = true }

fn fingerprint(bytes: [u8]) -> u64 { xxh.xxh64(bytes) }

// What the folder held when it was inspected.
pub type Contents {
  pub readonly record: Record? = none,
  pub readonly copies: List<Text> = [],
  pub readonly strangers: List<Text> = [],    // whatever isn't known to be this program's
  pub readonly read_error: io.Error? = none,  // why one of those couldn't be checked
  pub readonly originals: List<Text> = [],    // former copies that a row now has as its picture
  pub readonly hidden: List<Text> = [],       // what a person doesn't see, and may hold a picture
  unfinished: List<Text> = [],                // parts of pictures, from a run that was killed
}
  claim every name in @copies { @record is some(record) and record.names.has(name) }
  claim every name in @copies { @record is some(record) and record.fingerprints.has(name) }
  claim every name in @copies { not file_trees.is_unfinished(name) }
  claim every name in @unfinished { file_trees.is_unfinished(name) }

pub fn Contents.empty() -> Contents { Contents {} }

fn Contents.fingerprint_of(self, name: Str) -> u64? { (try @record).fingerprints.get(name) }

spec fn Contents.accounts_for(self, name: Str) -> Bool {
  @copies.has(name)
    or @strangers.has(name)
    or @unfinished.has(name)
    or (pictures.is_housekeeping(name) and (@hidden.has(name) or pictureless.has(name)))
}

spec fn Contents.was_judged_by_bytes(self, entry: io.Entry) -> Bool {
  is_recorded = entry.stat.kind == :file and @record is some(saved) and saved.names.has(entry.name)
  not is_recorded
    or @read_error is not none
    or @copies.has(entry.name)
    or @unfinished.has(entry.name)
    or @originals.has(entry.name)
    or any io.Folder.read(_, file, _) returned bytes {
      file == entry.name and @fingerprint_of(file) != fingerprint(bytes)
    }
}

// `path` is where `folder` is, and `originals` is the season's folder.
pub fn inspect(folder: io.Folder, path: Path, season: Season, originals: Path) -> Contents {
  // A file that a row leads to is an original, whoever made it. Only such a file is spared as one.
  claim if succeeds {
    last season_folder.find_originals_in returned listed
      and (every name: Text {
        if result.is_ours(name) { not listed.has(unicode.name_key(name)) }
      })
      and every name in result.originals { listed.has(unicode.name_key(name)) }
  }

  // A file is taken for a copy only if it was read, and its bytes were as the record says.
  claim if succeeds {
    every name in result.copies {
      any io.Folder.read(_, file, _) returned bytes {
        file == name and result.fingerprint_of(name) == fingerprint(bytes)
      }
    }
  }

  // A recorded file is disowned only if it's an original, if its bytes differ or if a read failed.
  claim if succeeds {
    last io.Folder.list(_, _) returned entries
      and every entry in entries { result.was_judged_by_bytes(entry) }
  }

  // Nothing in the folder that may hold a picture is overlooked.
  claim if succeeds {
    last io.Folder.list(_, _) returned entries
      and every entry in entries { result.accounts_for(entry.name) }
  }

  var record = read_record(folder)
  if edit record is some(saved) { add_lacking_fingerprints(edit saved, season, originals) }

  listed = season_folder.find_originals_in(path, originals, season)
  var contents = Contents { record }
  listing = folder.list()
  for at, entry in listing {
    invariant identical(contents.record, record)
    invariant every done in listing[..at] { contents.accounts_for(done.name) }
    invariant every done in listing[..at] { contents.was_judged_by_bytes(done) }

    if listed.has(unicode.name_key(entry.name)) {
      contents.strangers.push(entry.name)
      if record is some(saved) and saved.names.has(entry.name) {
        contents.originals.push(entry.name)
      }

      continue
    }

    if entry.stat.kind == :file and file_trees.is_unfinished(entry.name) {
      contents.unfinished.push(entry.name)
      continue
    }

    // One file that can't be read mustn't hold up the withdrawal of the rest.
    is_ours = is_copy(folder, record, entry) catch e {
      contents.read_error = e
      false
    }

    if is_ours {
      contents.copies.push(entry.name)
    } else if not pictures.is_housekeeping(entry.name) {
      contents.strangers.push(entry.name)
    } else if not pictureless.has(entry.name) {
      contents.hidden.push(entry.name)
    }
  }

  contents
}

fn is_copy(folder: io.Folder, record: Record?, entry: io.Entry) -> Bool {
  saved = record else return false
  entry.stat.kind == :file
    and saved.names.has(entry.name)
    and saved.fingerprints.get(entry.name) == fingerprint(folder.read(entry.name))
}

fn read_record(folder: io.Folder) -> Record? {
  saved = folder.read(record_name) catch io.Error { reason: :missing, .. } { return none }
  json.decode_saved<Record>(saved) catch _ {
    fail Problem {
      message: "{folder.name_of(record_name)} is damaged. Start again with an empty folder",
    }
  }
}

// The first version's records have only names, so their copies are known by matching the originals.
fn add_lacking_fingerprints(edit record: Record, season: Season, originals: Path) {
  lacking = Set.of(record.names.filter(name => not record.fingerprints.has(name)))
  for picture in season.pictures {
    if not lacking.has(picture.copy_name()) { continue }

    // Without its original, a copy counts as a stranger, which stops a fill but not a withdrawal.
    original = season_folder.read_original(originals, picture) catch _ { continue }
    record.fingerprints[picture.copy_name()] = fingerprint(original)
  }
}

spec fn is_of_permitted(season: Season, name: Str) -> Bool {
  any picture in season.pictures {
    picture.copy_name() == name and is_permitted(season.replies, picture)
  }
}

spec fn Contents.is_ours(self, name: Str) -> Bool { @unfinished.has(name) or @copies.has(name) }

// Returns the copies that aren't of a listed picture with permission.
pub fn Contents.forbidden(self, season: Season) -> List<Text> {
  claim every name: Text {
    result.has(name) == (@copies.has(name) and not is_of_permitted(season, name))
  }

  names = permitted_names(season)
  @copies.filter(name => not names.has(name))
}

fn permitted_names(season: Season) -> List<Text> {
  permitted = season.pictures.filter(picture => season.may_share(picture))
  permitted.map(picture => picture.copy_name())
}

// Takes out the forbidden copies, and adds each to `taken_out` as it goes. It needs no plan and no
// free space, so little can stop it.
pub fn withdraw(folder: io.Folder, contents: Contents, season: Season, edit taken_out: List<Text>) {
  claim never uses files except [io.Folder.remove]
  claim before io.Folder.remove(_, name, _) { contents.is_ours(name) }
  claim if succeeds {
    every name in contents.copies {
      is_of_permitted(season, name)
        or any io.Folder.remove(_, removed, _) returned _ { removed == name }
    }
  }

  // No copy is left of a picture in which any child lacks permission.
  claim if succeeds {
    every picture in season.pictures {
      if contents.copies.has(picture.copy_name()) and not is_permitted(season.replies, picture) {
        any io.Folder.remove(_, removed, _) returned _ { removed == picture.copy_name() }
      }
    }
  }

  // A copy that still has permission is spared, and only the disk can stop a withdrawal.
  claim before io.Folder.remove(_, name, _) {
    not (contents.copies.has(name) and is_of_permitted(season, name))
  }

  claim if fails { io.Folder.remove failed _ }

  for name in contents.unfinished { folder.remove(name) }
  for name in contents.forbidden(season) {
    folder.remove(name)
    taken_out.push(name)
  }
}

// Drops the withdrawn pictures from the record, which a fill that goes on to stop wouldn't rewrite.
pub fn forget_withdrawn(folder: io.Folder, contents: Contents, season: Season) {
  claim never uses files except [io.Folder.save]
  claim before io.Folder.save(_, name, _, _, _) { name == record_name }

  // A copy that couldn't be read is still there, and the next run has to know it.
  if contents.read_error is not none { return }

  found = contents.record else return
  permitted = Set.of(permitted_names(season))
  if found.names.all(name => permitted.has(name)) { return }

  var record = found
  record.names.retain(name => permitted.has(name))
  record.fingerprints.retain((name, _) => permitted.has(name))
  folder.save(record_name, json.encode(record))
}

// The picture's copy was found to match its original, as that was read in this call.
spec fn Contents.is_up_to_date(self, picture: Picture) -> Bool {
  @copies.has(picture.copy_name()) and any season_folder.read_original(_, of) returned original {
    of == picture and @fingerprint_of(picture.copy_name()) == fingerprint(original)
  }
}

spec fn Contents.is_out_of_date(self, picture: Picture) -> Bool {
  any season_folder.read_original(_, of) returned original {
    of == picture and @fingerprint_of(picture.copy_name()) != fingerprint(original)
  }
}

// Returns the names of the copies that `fill` would update. It reads no other picture's original.
pub fn foresee_updates(contents: Contents, album: Album, originals: Path) -> List<Text> {
  var updates = List<Text>()
  for picture in album.pictures {
    name = picture.copy_name()
    if not contents.copies.has(name) { continue }
    original = season_folder.read_original(originals, picture)
    if contents.fingerprint_of(name) != fingerprint(original) { updates.push(name) }
  }

  updates
}

// Makes the folder hold just the album, and returns the names of the copies that it updated. The
// record covers every copy at every step, so that a run which is cut off can be finished, or
// revised, by the next.
pub fn fill(folder: io.Folder, contents: Contents, album: Album, originals: Path) -> List<Text> {
  proved require contents.strangers.is_empty()
  claim never uses files except [files.read, io.Folder.remove, io.Folder.save, io.Folder.save_new]
  claim before io.Folder.remove(_, name, _) { contents.is_ours(name) }

  // A file is saved only under a free name, with the original of the picture that has that name.
  claim before io.Folder.save_new(_, name, bytes, _, _) {
    last season_folder.read_original(from, picture) returned original
      and from == originals
      and album.pictures.has(picture)
      and name == picture.copy_name()
      and bytes == original
  }

  // No picture goes in without any bytes, even if its original is emptied during the run.
  claim before io.Folder.save_new(_, _, bytes, _, _) { not bytes.is_empty() }

  // All else that's saved is the record, and no copy is made before the record covers it.
  claim before io.Folder.save(_, name, bytes, _, _) {
    name == record_name and last record_of returned saved and bytes == json.encode(saved).bytes
  }

  claim before io.Folder.save_new(_, name, bytes, _, _) {
    io.Folder.save returned _
      and last record_of returned saved
      and saved.fingerprints.get(name) == fingerprint(bytes)
  }

  // Each of the album's pictures is saved, unless its copy is up to date, and then that stays.
  claim if succeeds {
    every picture in album.pictures {
      contents.is_up_to_date(picture)
        or any io.Folder.save_new(_, name, _, _, _) returned _ { name == picture.copy_name() }
    }
  }

  claim before io.Folder.remove(_, name, _) {
    every picture in album.pictures {
      if picture.copy_name() == name { contents.is_out_of_date(picture) }
    }
  }

  // Every other copy is taken out.
  claim if succeeds {
    every name in contents.copies {
      album.pictures.any(picture => picture.copy_name() == name)
        or any io.Folder.remove(_, removed, _) returned _ { removed == name }
    }
  }

  // No copy gets new bytes unannounced.
  claim if succeeds {
    every name in contents.copies {
      result.has(name) or not any io.Folder.save_new(_, saved, _, _, _) returned _ { saved == name }
    }
  }

  record = record_of(album, originals)

  // A copy that's out of date goes too, since a child may have been cropped out of the original.
  var kept = Set<Text>()
  for name in contents.copies {
    invariant every each in kept {
      contents.copies.has(each) and record.fingerprints.get(each) == contents.fingerprint_of(each)
    }

    if record.fingerprints.get(name) == contents.fingerprint_of(name) {
      kept.add(name)
    } else {
      folder.remove(name)
    }
  }

  folder.save(record_name, json.encode(record))
  for picture in album.pictures {
    if kept.has(picture.copy_name()) { continue }
    copy_in(folder, album.season, picture, originals, record)
  }

  contents.copies.filter(name => record.fingerprints.has(name) and not kept.has(name))
}

fn record_of(album: Album, originals: Path) -> Record {
  claim if succeeds {
    result.size == album.size and result.names == album.pictures.map(picture => picture.copy_name())
  }

  claim if succeeds {
    every name: Text {
      result.fingerprints.has(name) == album.pictures.any(picture => picture.copy_name() == name)
    }
  }

  claim if succeeds {
    every picture in album.pictures {
      any season_folder.read_original(_, of) returned original {
        of == picture and result.fingerprints.get(picture.copy_name()) == fingerprint(original)
      }
    }
  }

  var record = Record { size: album.size, names: [] }
  for picture in album.pictures {
    name = picture.copy_name()
    record.names.push(name)
    record.fingerprints[name] = fingerprint(season_folder.read_original(originals, picture))
  }

  record
}

fn copy_in(folder: io.Folder, season: Season, picture: Picture, originals: Path, record: Record) {
  proved require is_permitted(season.replies, picture)

  name = picture.copy_name()
  original = season_folder.read_original(originals, picture)

  // A copy that didn't match the record could never be withdrawn.
  if record.fingerprints.get(name) != fingerprint(original) {
    fail Problem { message: "{picture.file} changed while it was being copied. Run fill again" }
  }

  folder.save_new(name, original)
}
