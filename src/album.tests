fn season_of(pictures: Str, answers: Str = "Ann,yes\nBo,yes\nCy,no\nDi,") -> Season {
  Season.parse("file,game,children,rating,pinned\n{pictures}", "child,permission\n{answers}")
}

fn files(season: Season, size: AlbumSize, missing: [Text] = [], min_rating: Stars = 0) -> Text {
  plan(season, Set.of(missing), size, [], min_rating).pictures
    .map(picture => picture.file)
    .join(" ")
}

test "one child without permission keeps a picture out, pinned or not" {
  children = each("Ann;Cy", "Di;Ann", "Ann;Stranger", "\"Ann, Bo\"", "Ann;nobody", "")
  expect files(season_of("a,,{children},5,{each("yes", "")}\nb,,Ann,1,"), 2) == "b"
}

test "a picture of nobody needs no permission, but is the last choice" {
  season = season_of("field,,nobody,5,\na,,Ann,1,\nb,,Ann,1,")
  expect files(season, 2) == "a b" and files(season, 3) == "field a b"
}

test "pins stay, however poor or many" {
  season = season_of("a,,Ann,5,\nb,,Ann,0,yes\nc,,nobody,0,yes\nd,,Bo,1,")
  expect files(season, 1) == "b c" and files(season, 3) == "b c d"
}

test "a child who is named twice in a picture counts once" {
  expect files(season_of("a,,Ann;ann,5,\nb,,Ann,4,\nc,,Ann,3,\nd,,Bo,1,\ne,,Bo,1,"), 4) == "a b d e"
}

test "a missing file is passed over, unless it's a pin that may be shared" {
  season = season_of("a,,Ann,5,\nb,,Ann,1,\nc,,Cy,1,yes\nd,,Bo,1,yes")
  expect files(season, 2, missing: ["a", "c"]) == "b d"
  expect files(season, 2, missing: ["d"]) fails Problem {
    message: "d is pinned, but its file is missing or empty",
  }
}

test "an album with fewer places than players shows them all, if any choice does" {
  pictures = "a,,Ann;Bo,5,\nb,,Ann;Cy,1,\nc,,Bo;Di,1,\nd,,Cy,5,"
  expect files(season_of(pictures, "Ann,yes\nBo,yes\nCy,yes\nDi,yes"), 2) == "b c"
}

test "a picture below the minimum fills neither a share nor the album, and a blank is 0" {
  season = season_of("a,,Ann,3,\nb,,Bo,2,\nc,,nobody,1,\nd,,Ann,,")
  expect files(season, 4, min_rating: 0) == "a b c d"
  expect files(season, 4, min_rating: 1) == "a b c"
  expect files(season, 4, min_rating: 3) == "a"
  expect files(season, 4, min_rating: 5) == ""
}

test "a pin stays below the minimum, but still needs permission and a file" {
  season = season_of("a,,Ann,5,\nb,,Bo,,yes\nc,,Cy,1,yes\nd,,Bo,2,")
  expect files(season, 4, min_rating: 3) == "a b"
  expect files(season, 4, missing: ["b"], min_rating: 3) fails Problem {
    message: "b is pinned, but its file is missing or empty",
  }
}
