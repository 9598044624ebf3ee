// The commands. Each returns its report.
import ./album { AlbumSize }
import ./report
import ./season_folder

pub data Request { season: Path, size: AlbumSize }

pub fn preview(request: Request) -> Text {
  claim never uses files except [files.read]

  season = season_folder.load(request.season)
  missing = season_folder.find_missing(request.season, season)
  report.describe(album.plan(season, missing, request.size))
}
