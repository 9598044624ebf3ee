// Finds out whose each file in the album's folder is. Nothing here writes to it.
import file_trees
import io
import unicode
import ../fingerprint { fingerprint }
import ../pictures
import ../season { Season, is_permitted }
import ../season_folder
import ./record { Record, add_lacking_fingerprints, record_name }

// Anything else that's hidden may hold a picture, as an editor's backup or Thumbs.db does.
const pictureless: List<Text> = [record_name, ".DS_Store", "desktop.ini"]

// What the folder held when it was inspected. No file is in two of these.
pub type Contents {
  pub readonly record: Record? = none,
  pub readonly copies: List<Text> = [],
  internal readonly edited: List<Text> = [],      // former copies with no permission and new bytes
  internal readonly unfinished: List<Text> = [],  // parts of pictures, from a run that was killed
  pub readonly hidden: List<Text> = [],           // what a person doesn't see, and may be a picture

  // Each of the rest keeps the album from being finished.
  pub readonly read_errors: Map<Text, io.Error> = Map(),  // may be copies, but couldn't be checked
  pub readonly used_as_originals: List<Text> = [],        // former copies that a row now leads to
  pub readonly strangers: List<Text> = [],                // whatever else isn't this program's
}
  claim every name in @copies { @record is some(record) and record.names.has(name) }
  claim every name in @copies { @record is some(record) and record.fingerprints.has(name) }
  claim every name in @copies { not file_trees.is_unfinished(name) }
  claim every name in @unfinished { file_trees.is_unfinished(name) }

pub fn Contents.empty() -> Contents { Contents {} }

internal fn Contents.fingerprint_of(self, name: Str) -> u64? {
  (try @record).fingerprints.get(name)
}

// `record` is the folder's own, and `album_path` is where the folder is.
pub fn inspect(
  folder: io.Folder,
  take record: Record?,
  album_path: Path,
  season: Season,
  season_path: Path,
) -> Contents {
  claim if succeeds { result.record?.audience == (old record)?.audience }
  claim if succeeds { result.record?.min_rating == (old record)?.min_rating }

  // A file that a row leads to is an original, whoever made it. Only such a file is spared as one.
  claim if succeeds {
    last season_folder.find_originals_in returned listed
      and (every name: Text {
        if result.is_ours(name) or result.edited.has(name) {
          not listed.has(unicode.name_key(name))
        }
      })
      and every name in result.used_as_originals { listed.has(unicode.name_key(name)) }
  }

  // A file is taken for a copy only if it was read, and its bytes were as the record says.
  claim if succeeds {
    every name in result.copies {
      any io.Folder.read(_, file, _) returned bytes {
        file == name and result.fingerprint_of(name) == fingerprint(bytes)
      }
    }
  }

  // A recorded file is disowned only if it's an original, if its bytes differ or if a read failed.
  claim if succeeds {
    last io.Folder.list(_, _) returned entries
      and every entry in entries { result.was_judged_by_bytes(entry) }
  }

  // Only a recorded file that lacks permission is due to be set aside.
  claim if succeeds {
    every name in result.edited {
      result.record is some(saved) and saved.names.has(name) and not is_of_permitted(season, name)
    }
  }

  // And whatever its bytes, such a file is due to be withdrawn, unless it's an original.
  claim if succeeds {
    last io.Folder.list(_, _) returned entries
      and every entry in entries { result.is_due_unless_permitted(season, entry) }
  }

  // Nothing in the folder that may hold a picture is overlooked.
  claim if succeeds {
    last io.Folder.list(_, _) returned entries
      and every entry in entries { result.accounts_for(entry.name) }
  }

  if edit record is some(saved) { add_lacking_fingerprints(edit saved, season, season_path) }

  listed = season_folder.find_originals_in(album_path, season_path, season)
  permitted = permitted_names(season)
  var contents = Contents { record }
  listing = folder.list()
  for at, entry in listing {
    invariant identical(contents.record, record)
    invariant every done in listing[..at] { contents.accounts_for(done.name) }
    invariant every done in listing[..at] { contents.was_judged_by_bytes(done) }
    invariant every done in listing[..at] { contents.is_due_unless_permitted(season, done) }

    if listed.has(unicode.name_key(entry.name)) {
      if record is some(saved) and saved.names.has(entry.name) {
        contents.used_as_originals.push(entry.name)
      } else {
        contents.strangers.push(entry.name)
      }

      continue
    }

    if entry.stat.kind == :file and file_trees.is_unfinished(entry.name) {
      contents.unfinished.push(entry.name)
      continue
    }

    // One file that can't be read mustn't hold up the withdrawal of the rest.
    matches_record = is_copy(folder, record, entry) catch e {
      contents.read_errors[entry.name] = e
      continue
    }

    if matches_record {
      contents.copies.push(entry.name)
    } else if pictures.is_housekeeping(entry.name) {
      if not pictureless.has(entry.name) { contents.hidden.push(entry.name) }
    } else if is_recorded(record, entry) and not permitted.has(entry.name) {
      contents.edited.push(entry.name)
    } else {
      contents.strangers.push(entry.name)
    }
  }

  contents
}

fn is_recorded(record: Record?, entry: io.Entry) -> Bool {
  entry.stat.kind == :file and record is some(saved) and saved.names.has(entry.name)
}

fn is_copy(folder: io.Folder, record: Record?, entry: io.Entry) -> Bool {
  saved = record else return false
  is_recorded(record, entry)
    and saved.fingerprints.get(entry.name) == fingerprint(folder.read(entry.name))
}

internal fn permitted_names(season: Season) -> List<Text> {
  claim every name: Text { result.has(name) == is_of_permitted(season, name) }

  permitted = season.pictures.filter(picture => season.may_share(picture))
  permitted.map(picture => picture.copy_name())
}

internal spec fn is_of_permitted(season: Season, name: Str) -> Bool {
  any picture in season.pictures {
    picture.copy_name() == name and is_permitted(season, picture)
  }
}

// Nothing that would have to stay in the folder keeps the album from being finished.
pub spec fn Contents.is_clear(self) -> Bool {
  @read_errors.is_empty() and @used_as_originals.is_empty() and @strangers.is_empty()
}

internal spec fn Contents.is_ours(self, name: Str) -> Bool {
  @unfinished.has(name) or @copies.has(name)
}

// The file is a copy, or was one until it was edited, or may be one but couldn't be read.
internal spec fn Contents.may_show(self, name: Str) -> Bool {
  @copies.has(name) or @edited.has(name) or @read_errors.has(name)
}

spec fn Contents.accounts_for(self, name: Str) -> Bool {
  @copies.has(name)
    or @edited.has(name)
    or @read_errors.has(name)
    or @used_as_originals.has(name)
    or @strangers.has(name)
    or @unfinished.has(name)
    or (pictures.is_housekeeping(name) and (@hidden.has(name) or pictureless.has(name)))
}

spec fn Contents.has_recorded(self, entry: io.Entry) -> Bool {
  entry.stat.kind == :file and @record is some(saved) and saved.names.has(entry.name)
}

spec fn Contents.was_judged_by_bytes(self, entry: io.Entry) -> Bool {
  not @has_recorded(entry)
    or @read_errors.has(entry.name)
    or @copies.has(entry.name)
    or @unfinished.has(entry.name)
    or @used_as_originals.has(entry.name)
    or any io.Folder.read(_, file, _) returned bytes {
      file == entry.name and @fingerprint_of(file) != fingerprint(bytes)
    }
}

spec fn Contents.is_due_unless_permitted(self, season: Season, entry: io.Entry) -> Bool {
  not @has_recorded(entry)
    or is_of_permitted(season, entry.name)
    or @may_show(entry.name)
    or @unfinished.has(entry.name)
    or @used_as_originals.has(entry.name)
    or pictures.is_housekeeping(entry.name)  // No copy has such a name.
}
