// These tests change the disk between the steps of a fill, as a person might while it runs.
import system { FakeDisk }
import ./inspection { inspect }
import ./record { read_record }

fn disk_with_original() -> FakeDisk {
  var disk = FakeDisk.new()
  disk.write_file("season/a.jpg", "original")
  disk
}

with Fs, Disk, FileInfo, FileControl = disk_with_original()

fn album_of_one() -> Album {
  season = Season.parse("file,game,children,rating\na.jpg,,Ann,3", "child,permission\nAnn,yes")
  album.plan(season, Set(), 1)
}

test "a file that arrives during a fill isn't replaced, then or later" {
  planned = album_of_one()
  folder = io.Folder.open_or_create("album")
  contents = inspect(folder, read_record(folder), "album", planned.season, "season")
  folder.save("a.jpg", "mine")
  expect fill(folder, contents, planned, "season") fails io.Error { reason: :exists, .. }
  expect folder.read_text("a.jpg") == "mine"
  expect inspect(folder, read_record(folder), "album", planned.season, "season").strangers
    == ["a.jpg"]
}

test "an original that changes after it's recorded isn't copied" {
  planned = album_of_one()
  folder = io.Folder.open_or_create("album")
  record = record_of(planned, "season")
  io.save("season/a.jpg", "cropped")
  expect copy_in(folder, planned.season, planned.pictures[0], "season", record) fails Problem {
    message: "a.jpg changed while it was being copied. Run fill again",
  }

  expect folder.list_names().is_empty()
}
