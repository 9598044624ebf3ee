import cli
import io
import system
import ./album { AlbumSize }
import ./album_folder/copying
import ./album_folder/withdrawing
import ./audience { Audience }
import ./commands { Request }
import ./pictures { Stars }
import ./problem { Problem }
import ./withdrawal { Withdrawal }

// These are the only ways in which the program changes the disk.
claim never uses files except [
  files.read,
  io.Folder.lock,
  io.Folder.open_or_create,
  withdrawing.withdraw,
  withdrawing.forget_withdrawn,
  copying.fill,
]

// Makes a season album that gives every player a fair showing, and honors each family's choice.
// SEASON is a folder with the pictures, pictures.csv, permissions.csv and perhaps vetoes.csv.
type Command =
  // show what fill would do, and change nothing
  | preview(season: cli.File, album: cli.File, Options)
  // make or revise the album in the folder ALBUM
  | fill(season: cli.File, album: cli.File, Options)

data Options {
  size: AlbumSize?,  // how many pictures to choose. A revision keeps its size unless you say
  fresh: Bool,       // choose again from scratch, with no preference for the earlier picks
  // who it's shared with. A new album is public unless you say, and a revision keeps its audience
  audience: Audience?,
  // pick nothing with fewer stars. It's 0 for a new album unless you say, and a revision keeps its
  // own
  min_rating: Stars?,
}

Command is cli.Cli
Options is cli.Cli { audience as "--audience" }

fn run(command: Command, edit withdrawals: List<Withdrawal>, edit out_of_date: List<Text>) -> Text {
  match command {
    :preview(season_path, album_path, options) =>
      commands.preview(request(season_path, album_path, options), edit withdrawals)
    :fill(season_path, album_path, options) =>
      commands.fill(request(season_path, album_path, options), edit withdrawals, edit out_of_date)
  }
}

fn request(season_path: cli.File, album_path: cli.File, options: Options) -> Request {
  Request {
    season_path: season_path.path(),
    album_path: album_path.path(),
    size: options.size,
    is_fresh: options.fresh,
    audience: options.audience,
    min_rating: options.min_rating,
  }
}

fn complain(message: Str) { Log.line("fair-album: {system.unquoted_line(message)}") }

// Without its report, a run still has to say what it withdrew, and what it left.
fn explain_stop(withdrawals: [Withdrawal], out_of_date: [Text], reason: Str) {
  for each in withdrawals.sorted_by(each => each.is_stuck()) {
    complain(match each.fate {
      :removed => "took out {each.name}"
      :kept_as(path) => "took out {each.name}, kept as {path}"
      :stuck(why) => "{each.name} lacks permission, but couldn't be taken out: {why}"
    })
  }

  for name in out_of_date {
    complain("{name} is out of date, and may show someone who was cropped out")
  }

  complain(reason)
}

fn main() -> u8 {
  command = cli.read<Command>("fair-album") catch e { return cli.report(e) }
  var withdrawals = List<Withdrawal>(), out_of_date = List<Text>()
  report = run(command, edit withdrawals, edit out_of_date) catch e {
    match e {
      Problem(problem) => explain_stop(withdrawals, out_of_date, problem.message)
      io.Error(error) => explain_stop(withdrawals, out_of_date, error.unquoted())
    }

    if command is :fill(..) {
      complain("the album isn't finished, so don't share it until fill succeeds")
    }

    return 1
  }

  io.write_stdout(report) catch e {
    explain_stop(withdrawals, out_of_date, "the report was lost: {e.unquoted()}")
    return 1
  }

  0
}
