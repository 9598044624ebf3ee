// The reasons for which a run stops once it has dealt with the withdrawals. A run gives only the
// first that it meets, so the order within each function is a rule, as it is in
// `commands.prepare_album`, which calls them.
import ./album { Album }
import ./album_folder/inspection { Contents }
import ./audience { Audience }
import ./problem { Problem }
import ./report { name_some }
import ./season { Season }
import ./season_folder
import ./twins
import ./vetoes
import ./withdrawal { Withdrawal }

pub fn check_lists(season_path: Path, season: Season) {
  if season.mistake is some(mistake) { fail mistake }
  if season_folder.find_misnamed_vetoes(season_path, season) is some(name) {
    fail Problem { message: "{name} must be called {vetoes.layout.file}" }
  }
}

pub fn check_audience(asked: Audience?, own: Audience) {
  if asked is some(other) and other != own {
    fail Problem {
      message: "this album's audience is {own.name}, so use a new folder for {other.name}",
    }
  }
}

// The album can be finished only if all that's left in its folder is this program's.
pub fn check_contents(contents: Contents, withdrawals: [Withdrawal]) {
  if contents.read_errors.values().last() is some(error) { fail error }
  if not contents.used_as_originals.is_empty() {
    fail Problem {
      message: "pictures.csv has originals in the album's folder. Move them out, or delete their rows: {name_some(contents.used_as_originals)}",
    }
  }

  stuck = withdrawals.filter(each => each.is_stuck()).map(each => each.name)
  if not stuck.is_empty() {
    fail Problem { message: "move out of the album what lacks permission: {name_some(stuck)}" }
  }

  // Nobody has said who is in these, so the album could be neither vouched for nor counted.
  if not contents.strangers.is_empty() {
    fail Problem {
      message: "move out of the album what fair-album didn't put there: {name_some(contents.strangers)}",
    }
  }
}

// If an original is `missing`, the album may have the only copy that's left, which passing over the
// picture would remove.
pub fn check_last_copies(contents: Contents, season: Season, missing: Set<Text>) {
  for picture in season.pictures {
    if missing.has(picture.file) and contents.copies.has(picture.copy_name()) {
      fail Problem {
        message: "{picture.file} is in the album, but its original is missing or empty. Put it back, or delete its row",
      }
    }
  }
}

pub fn check_twins(planned: Album, season_path: Path) {
  found = twins.find(planned, season_path)
  pairs = found.pairs.map(((first, second)) => "{first} is the same as {second}")
  if not pairs.is_empty() {
    fail Problem {
      message: "a picture needs just one row, with all its children, but {name_some(pairs)}",
    }
  }

  causes = found.unchecked.map(file => "{file} can't be read")
  if not causes.is_empty() {
    fail Problem {
      message: "a pick may be the same as a picture that lacks permission, since {name_some(causes)}",
    }
  }
}
