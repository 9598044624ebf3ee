import cli
import io
import system
import ./album { AlbumSize }
import ./album_folder
import ./commands { Request }
import ./problem { Problem }

// These are the only ways in which the program changes the disk.
claim never uses files except [
  files.read,
  io.Folder.lock,
  io.Folder.open_or_create,
  album_folder.withdraw,
  album_folder.forget_withdrawn,
  album_folder.fill,
]

// Makes a season album that gives every player a fair showing, and honors each family's choice.
// SEASON is a folder with the pictures, pictures.csv and permissions.csv.
type Command =
  // show what fill would do, and change nothing
  | preview(season: cli.File, album: cli.File, Options)
  // make or revise the album in the folder ALBUM
  | fill(season: cli.File, album: cli.File, Options)

data Options {
  size: AlbumSize?,  // how many pictures to choose. A revision keeps its size unless you say
  fresh: Bool,       // choose again from scratch, with no preference for the earlier picks
}

Command is cli.Cli

fn run(command: Command) -> Text {
  match command {
    :preview(season, album, options) => commands.preview(request(season, album, options))
    :fill(season, album, options) => commands.fill(request(season, album, options))
  }
}

fn request(season: cli.File, album: cli.File, options: Options) -> Request {
  Request {
    season: season.path(),
    album: album.path(),
    size: options.size,
    is_fresh: options.fresh,
  }
}

fn complain(message: Str) -> u8 { io.report(1, "fair-album: {system.unquoted_line(message)}") }

fn main() -> u8 {
  command = cli.read<Command>("fair-album") catch e { return cli.report(e) }
  report = run(command) catch e {
    code = match e {
      Problem(problem) => complain(problem.message)
      io.Error(error) => complain(error.unquoted())
    }

    if command is not :fill(..) { return code }
    return complain("the album isn't finished, so don't share it until fill succeeds")
  }

  io.write_stdout(report) catch e { return complain("the report was lost: {e.unquoted()}") }
  0
}
