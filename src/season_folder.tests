import file_details
import system { FakeDisk }

fn disk_with_originals() -> FakeDisk {
  var disk = FakeDisk.new()
  for (file, bytes) in [
    ("a.jpg", "A"),
    ("empty.jpg", ""),
    ("private.jpg", "P"),
    ("owls/1.jpg", "1"),
  ] {
    disk.write_file("season/{file}", bytes)
  }

  disk
}

with Fs, Disk, FileInfo, FileControl = disk_with_originals()

fn examine(file: Str, wanted_size: Int = 1) -> Original {
  examine_original("season", Picture { file, children: none }, size => size == wanted_size)
}

test "an original is read only if its size is wanted" {
  expect examine("a.jpg") == :found(copy "A".bytes)
  expect examine("a.jpg", wanted_size: 2) == :skipped
}

test "an original is missing if its path leads to no file with bytes" {
  file_details.make_symlink("loop.jpg", "season/loop.jpg")
  expect examine(each("lost.jpg", "empty.jpg", "owls", "a.jpg/1.jpg", "loop.jpg")) == :missing
}

test "an original that can't be read isn't taken for a missing one" {
  file_details.chmod("season/private.jpg", 0)
  file_details.chmod("season/owls", 0)
  expect examine(each("private.jpg", "owls/1.jpg")) == :unreadable
}
