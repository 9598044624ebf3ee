// Copies the picks into the album's folder, and finds the copies that are out of date.
import io
import json
import ../album { Album }
import ../fingerprint { fingerprint }
import ../pictures { Picture }
import ../problem { Problem }
import ../season { Season, is_permitted }
import ../season_folder
import ./inspection { Contents }
import ./record { Record, record_name, record_of }

// Makes the folder hold just the album, and returns the names of the copies that it updated. The
// record covers every copy at every step, so that a run which is cut off can be finished, or
// revised, by the next.
pub fn fill(folder: io.Folder, contents: Contents, album: Album, season_path: Path) -> List<Text> {
  proved require contents.is_clear()
  proved require contents.record is none or contents.record?.audience == album.season.audience
  claim never uses files except [files.read, io.Folder.remove, io.Folder.save, io.Folder.save_new]
  claim before io.Folder.remove(_, name, _) { contents.is_ours(name) }

  // A file is saved only under a free name, with the original of the picture that has that name.
  claim before io.Folder.save_new(_, name, bytes, _, _) {
    last season_folder.read_original(from, picture) returned original
      and from == season_path
      and album.pictures.has(picture)
      and name == picture.copy_name()
      and bytes == original
  }

  // No picture goes in without any bytes, even if its original is emptied during the run.
  claim before io.Folder.save_new(_, _, bytes, _, _) { not bytes.is_empty() }

  // All else that's saved is the record, and no copy is made before the record covers it.
  claim before io.Folder.save(_, name, bytes, _, _) {
    name == record_name and last record_of returned saved and bytes == json.encode(saved).bytes
  }

  claim before io.Folder.save_new(_, name, bytes, _, _) {
    io.Folder.save returned _
      and last record_of returned saved
      and saved.fingerprints.get(name) == fingerprint(bytes)
  }

  // The record gives the audience and the minimum that the pictures were chosen for.
  claim before io.Folder.save(_, _, _, _, _) {
    last record_of returned saved
      and saved.audience == album.season.audience
      and (saved.min_rating else 0) == album.min_rating
  }

  // Each of the album's pictures is saved, unless its copy is up to date, and then that stays.
  claim if succeeds {
    every picture in album.pictures {
      is_up_to_date(contents, picture)
        or any io.Folder.save_new(_, name, _, _, _) returned _ { name == picture.copy_name() }
    }
  }

  claim before io.Folder.remove(_, name, _) {
    every picture in album.pictures {
      if picture.copy_name() == name { is_out_of_date(contents, picture) }
    }
  }

  // Every other copy is taken out.
  claim if succeeds {
    every name in contents.copies {
      album.pictures.any(picture => picture.copy_name() == name)
        or any io.Folder.remove(_, removed, _) returned _ { removed == name }
    }
  }

  // No copy gets new bytes unannounced.
  claim if succeeds {
    every name in contents.copies {
      result.has(name) or not any io.Folder.save_new(_, saved, _, _, _) returned _ { saved == name }
    }
  }

  record = record_of(album, season_path)

  // A copy that's out of date goes too, since a child may have been cropped out of the original.
  var kept = Set<Text>()
  for name in contents.copies {
    invariant every each in kept {
      contents.copies.has(each) and record.fingerprints.get(each) == contents.fingerprint_of(each)
    }

    if record.fingerprints.get(name) is some(current)
        and not has_original_changed(contents, name, current) {
      kept.add(name)
    } else {
      folder.remove(name)
    }
  }

  folder.save(record_name, json.encode(record))
  var updates = List<Text>()
  for picture in album.pictures {
    name = picture.copy_name()
    if kept.has(name) { continue }
    copy_in(folder, album.season, picture, season_path, record)
    if contents.copies.has(name) { updates.push(name) }
  }

  updates
}

fn copy_in(folder: io.Folder, season: Season, picture: Picture, season_path: Path, record: Record) {
  proved require is_permitted(season, picture)

  name = picture.copy_name()
  original = season_folder.read_original(season_path, picture)

  // A copy that didn't match the record could never be withdrawn.
  if record.fingerprints.get(name) != fingerprint(original) {
    fail Problem { message: "{picture.file} changed while it was being copied. Run fill again" }
  }

  folder.save_new(name, original)
}

// Returns the names of the copies that `fill` would update. It reads no other picture's original.
pub fn foresee_updates(contents: Contents, album: Album, season_path: Path) -> List<Text> {
  var updates = List<Text>()
  for picture in album.pictures {
    name = picture.copy_name()
    if not contents.copies.has(name) { continue }
    original = season_folder.read_original(season_path, picture)
    if has_original_changed(contents, name, fingerprint(original)) { updates.push(name) }
  }

  updates
}

// For a fill that has stopped, returns the files that it leaves whose originals have changed, in
// order of name. It looks at the folder again, since the fill may have removed or updated some.
pub fn find_out_of_date(
  folder: io.Folder,
  contents: Contents,
  season: Season,
  season_path: Path,
) -> List<Text> {
  var names = List<Text>()
  for picture in season.pictures {
    name = picture.copy_name()
    if contents.fingerprint_of(name) is none { continue }

    // An original that's missing, empty or unreadable isn't known to have changed.
    :found(original) = season_folder.examine_original(season_path, picture, _ => true) else continue
    if has_original_changed(contents, name, fingerprint(original))
        and may_differ(folder, name, original) {
      names.push(name)
    }
  }

  names.sorted()
}

// Whether a copy was made from other bytes than its original has now, given their fingerprint.
fn has_original_changed(contents: Contents, name: Str, current: u64) -> Bool {
  contents.fingerprint_of(name) != current
}

// Whether the folder has a file of this name that isn't known to have these bytes.
fn may_differ(folder: io.Folder, name: Str, bytes: [u8]) -> Bool {
  (folder.stat(name)?.kind == :file and folder.read(name) != bytes) catch _ { true }
}

// The picture's copy was found to match its original, as that was read in this call.
spec fn is_up_to_date(contents: Contents, picture: Picture) -> Bool {
  contents.copies.has(picture.copy_name())
    and any season_folder.read_original(_, of) returned original {
      of == picture and contents.fingerprint_of(picture.copy_name()) == fingerprint(original)
    }
}

spec fn is_out_of_date(contents: Contents, picture: Picture) -> Bool {
  any season_folder.read_original(_, of) returned original {
    of == picture and contents.fingerprint_of(picture.copy_name()) != fingerprint(original)
  }
}
