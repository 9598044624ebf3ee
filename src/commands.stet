// The commands. Each returns its report.
import io
import ./album { Album, AlbumSize }
import ./album_folder/copying
import ./album_folder/inspection { Contents }
import ./album_folder/record { Record, read_record }
import ./album_folder/withdrawing
import ./audience { Audience }
import ./checks
import ./pictures { Stars }
import ./problem { Problem }
import ./report
import ./season { Season }
import ./season_folder
import ./set_aside { SetAside }
import ./withdrawal { Withdrawal }

pub data Request {
  season_path: Path,
  album_path: Path,
  size: AlbumSize?,
  is_fresh: Bool,
  audience: Audience?,
  min_rating: Stars?,
}

// An album never changes its audience, so the one that's asked for only applies to a new album.
fn Request.audience_for(self, record: Record?) -> Audience {
  record?.audience else @audience else :public
}

fn Request.size_for(self, record: Record?) -> AlbumSize {
  @size else record?.size else fail Problem { message: "a new album needs a --size" }
}

fn Request.min_rating_for(self, record: Record?) -> Stars {
  @min_rating else record?.min_rating else 0
}

// Returns the names of the copies that a revision starts from.
fn Request.earlier_picks(self, record: Record?) -> List<Text> {
  if record is some(saved) and not @is_fresh { saved.names } else { [] }
}

// `withdrawals` is set to those that would be stuck, since a preview takes nothing out.
pub fn preview(request: Request, edit withdrawals: List<Withdrawal>) -> Text {
  claim never uses files except [files.read, io.Folder.lock]

  check_folders(request)
  var season = season_folder.load(request.season_path).for_audience(request.audience_for(none))
  var contents = Contents.empty()
  if io.exists(request.album_path) {
    folder = io.Folder.open_to_read(request.album_path)
    _lock = folder.lock(shared: true)
    record = read_record(folder)
    season = season.for_audience(request.audience_for(record))
    contents = inspection.inspect(folder, record, request.album_path, season, request.season_path)
  }

  aside = SetAside(request.season_path, request.album_path, season)
  foreseen = withdrawing.foresee_withdrawals(contents, season, aside)
  withdrawals = foreseen.filter(each => each.is_stuck())
  planned = prepare_album(request, season, contents, foreseen)
  updates = copying.foresee_updates(contents, planned, request.season_path)
  write_up(planned, contents, foreseen, updates, "This is a preview, so nothing has changed.")
}

// `withdrawals` is set to what became of the files that lack permission, even if the fill then
// stops. If it does, `out_of_date` is set to the copies that it leaves whose originals have
// changed.
pub fn fill(
  request: Request,
  edit withdrawals: List<Withdrawal>,
  edit out_of_date: List<Text>,
) -> Text {
  // The report is of the very album that was written.
  claim if succeeds {
    last copying.fill(_, _, written, _) returned _
      and last report.describe(described) returned _
      and identical(described, written)
  }

  // If the album exists, only a wrong folder, or one that can't be opened, keeps it from revision.
  claim before preview(_, _) { last io.exists returned false }
  claim revise called
    or preview failed _
    or check_folders failed _
    or io.exists failed _
    or io.Folder.open_or_create failed _
    or io.Folder.lock failed _

  check_folders(request)

  // A mistake shouldn't leave an empty folder behind.
  if not io.exists(request.album_path) { _ = preview(request, edit withdrawals) }
  folder = io.Folder.open_or_create(request.album_path)

  // The lists are read after any wait, so that an older answer can't undo a newer one.
  _lock = folder.lock()
  revise(request, folder, edit withdrawals, edit out_of_date)
}

fn revise(
  request: Request,
  folder: io.Folder,
  edit withdrawals: List<Withdrawal>,
  edit out_of_date: List<Text>,
) -> Text {
  // A family's no takes effect even if the album can't be finished. Only a failure to read the
  // lists or the folder comes before it.
  claim withdrawing.withdraw called
    or season_folder.load failed _
    or read_record failed _
    or inspection.inspect failed _
  claim before prepare_album(_, _, _, _) { withdrawing.withdraw returned _ }
  claim before withdrawing.forget_withdrawn(_, _, _, _) { withdrawing.withdraw returned _ }

  // The album isn't written, and so isn't called finished, while any such file is stuck in it.
  claim before copying.fill(_, _, _, _) {
    withdrawing.withdraw returned _ and every withdrawing.withdraw(_, _, _, _, made) returned _ {
      not made.any(each => each.is_stuck())
    }
  }

  // Whatever stops it after the withdrawals, it looks for copies that are out of date.
  claim if fails {
    after withdrawing.withdraw(_, _, _, _, _) returned _ {
      last copying.find_out_of_date returned names and out_of_date == names
    }
  }

  // Each step works from the lists and the folder as this run read them.
  claim before withdrawing.withdraw(_, found, used, _, _) { is_as_read(found, used) }
  claim before copying.fill(_, found, chosen, season_path) {
    is_as_read(found, chosen.season) and season_path == request.season_path
  }

  // Withdrawals are for the album's own audience, whatever was asked. So is a finished album, and
  // that's never another audience than the one that was asked for.
  claim before withdrawing.withdraw(_, _, used, _, _) { is_own_audience(used.audience, request) }
  claim before copying.fill(_, _, chosen, _) {
    is_own_audience(chosen.season.audience, request)
      and (request.audience is none or request.audience == chosen.season.audience)
  }

  // The minimum is the one that was asked for, or else the one in the record as it was read.
  claim before copying.fill(_, _, chosen, _) {
    last read_record returned found
      and chosen.min_rating == (request.min_rating else found?.min_rating else 0)
  }

  // What's written is the album that was planned for this request.
  claim before copying.fill(_, _, chosen, _) {
    last prepare_album(asked, _, _, _) returned made
      and asked == request
      and identical(made, chosen)
  }

  loaded = season_folder.load(request.season_path)
  record = read_record(folder)
  season = loaded.for_audience(request.audience_for(record))
  contents = inspection.inspect(folder, record, request.album_path, season, request.season_path)
  aside = SetAside(request.season_path, request.album_path, season)
  {
    withdrawing.withdraw(folder, contents, season, aside, edit withdrawals)
    withdrawing.forget_withdrawn(folder, contents, season, withdrawals)
    planned = prepare_album(request, season, contents, withdrawals)
    updates = copying.fill(folder, contents, planned, request.season_path)
    write_up(planned, contents, withdrawals, updates, "The album is finished.")
  } catch e {
    out_of_date = copying.find_out_of_date(folder, contents, season, request.season_path)
    fail e
  }
}

spec fn is_as_read(contents: Contents, season: Season) -> Bool {
  last season_folder.load returned loaded
    and loaded.for_audience(season.audience) == season
    and last inspection.inspect returned found
    and identical(found, contents)
}

spec fn is_own_audience(audience: Audience, request: Request) -> Bool {
  last read_record returned found
    and if found is some(record) {
      audience == record.audience
    } else {
      (audience == :team) == (request.audience == :team)
    }
}

fn write_up(
  planned: Album,
  contents: Contents,
  withdrawals: [Withdrawal],
  updates: [Text],
  last_line: Str,
) -> Text {
  changes = report.changes(planned, contents.copies, withdrawals, updates)
  "{changes}{report.describe(planned, contents.hidden)}\n{last_line}\n"
}

fn check_folders(request: Request) {
  if io.is_within(request.season_path, request.album_path) {
    fail Problem { message: "the album needs a folder of its own, without the season in it" }
  }
}

// Returns the album to write, or else fails with the run's one reason for stopping.
//
// The order of these steps is a rule, in NOTES.md, since the first that fails gives that reason.
// `size_for` fails for a new album with no size, and `album.plan` for a pin whose file is missing.
fn prepare_album(
  request: Request,
  season: Season,
  contents: Contents,
  withdrawals: [Withdrawal],
) -> Album {
  claim if succeeds { contents.is_clear() and result.season == season }
  claim if succeeds {
    season.mistake is none and not withdrawals.any(each => each.is_stuck())
  }

  claim if succeeds {
    request.audience is none or request.audience == season.audience
  }

  claim if succeeds {
    season_folder.find_misnamed_vetoes(request.season_path, season) returned none
  }

  // The size is the one on the command line, or else the earlier album's.
  claim if succeeds { result.size == (request.size else contents.record?.size) }

  // So is the minimum, which is otherwise 0.
  claim if succeeds {
    result.min_rating == (request.min_rating else contents.record?.min_rating else 0)
  }

  checks.check_lists(request.season_path, season)
  checks.check_audience(request.audience, season.audience)
  checks.check_contents(contents, withdrawals)
  missing = season_folder.find_missing(request.season_path, season)
  checks.check_last_copies(contents, season, missing)
  size = request.size_for(contents.record)
  earlier = request.earlier_picks(contents.record)
  planned = album.plan(season, missing, size, earlier, request.min_rating_for(contents.record))
  checks.check_twins(planned, request.season_path)
  planned
}
