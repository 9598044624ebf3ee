// The hidden file in an album's folder that says which files are the album's copies.
import io
import json { Json }
import ../album { Album, AlbumSize }
import ../audience { Audience }
import ../fingerprint { fingerprint }
import ../pictures { Stars }
import ../problem { Problem }
import ../season { Season }
import ../season_folder

internal const record_name = ".fair-album"

// The album's picks, and what their copies hold. A name alone doesn't show whose a file is, since
// its copy may have been removed or never made. The record goes wherever the album is shared, so it
// says nothing about children, their answers or vetoes.
pub data Record {
  size: AlbumSize,
  names: List<Text>,
  fingerprints: Map<Text, u64> = Map(),
  audience: Audience = :public,  // Earlier versions wrote none, and made only public albums.
  min_rating: Stars? = none,  // none for 0, so that such a record is as earlier versions wrote it
}

pub Record is Json { is_saved = true }

pub fn read_record(folder: io.Folder) -> Record? {
  saved = folder.read(record_name) catch io.Error { reason: :missing, .. } { return none }
  json.decode_saved<Record>(saved) catch _ {
    fail Problem {
      message: "{folder.name_of(record_name)} is damaged. Start again with an empty folder",
    }
  }
}

// The first version's records have only names, so their copies are known by matching the originals.
internal fn add_lacking_fingerprints(edit record: Record, season: Season, season_path: Path) {
  claim record.audience == old record.audience and record.min_rating == old record.min_rating

  lacking = Set.of(record.names.filter(name => not record.fingerprints.has(name)))
  for picture in season.pictures {
    if not lacking.has(picture.copy_name()) { continue }

    // Without its original, a copy can't be told from one that was edited, and is treated as one.
    original = season_folder.read_original(season_path, picture) catch _ { continue }
    record.fingerprints[picture.copy_name()] = fingerprint(original)
  }
}

internal fn Record.keeping(self, names: Set<Text>) -> Record {
  var record = self
  record.names.retain(name => names.has(name))
  record.fingerprints.retain((name, _) => names.has(name))
  record
}

internal fn record_of(album: Album, season_path: Path) -> Record {
  claim if succeeds { result.audience == album.season.audience }
  claim if succeeds { (result.min_rating else 0) == album.min_rating }
  claim if succeeds {
    result.size == album.size and result.names == album.pictures.map(picture => picture.copy_name())
  }

  claim if succeeds {
    every name: Text {
      result.fingerprints.has(name) == album.pictures.any(picture => picture.copy_name() == name)
    }
  }

  claim if succeeds {
    every picture in album.pictures {
      any season_folder.read_original(_, of) returned original {
        of == picture and result.fingerprints.get(picture.copy_name()) == fingerprint(original)
      }
    }
  }

  var record = Record { size: album.size, names: [], audience: album.season.audience }
  if album.min_rating > 0 { record.min_rating = album.min_rating }
  for picture in album.pictures {
    name = picture.copy_name()
    record.names.push(name)
    record.fingerprints[name] = fingerprint(season_folder.read_original(season_path, picture))
  }

  record
}
