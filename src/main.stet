import cli
import io
import system
import ./album { AlbumSize }
import ./commands { Request }
import ./problem { Problem }

// Makes a season album that gives every player a fair showing, and honors each family's choice.
// SEASON is a folder with the pictures, pictures.csv and permissions.csv.
type Command =
  | preview(season: cli.File, Options)  // show each player's count and any shortfall

data Options {
  size: AlbumSize,  // how many pictures the album should have
}

Command is cli.Cli

fn run(command: Command) -> Text {
  match command {
    :preview(season, options) =>
      commands.preview(Request { season: season.path(), size: options.size })
  }
}

fn complain(message: Str) -> u8 { io.report(1, "fair-album: {system.unquoted_line(message)}") }

fn main() -> u8 {
  command = cli.read<Command>("fair-album") catch e { return cli.report(e) }
  report = run(command) catch e {
    return match e {
      Problem(problem) => complain(problem.message)
      io.Error(error) => complain(error.unquoted())
    }
  }

  io.write_stdout(report) catch e { return complain("the report was lost: {e.unquoted()}") }
  0
}
