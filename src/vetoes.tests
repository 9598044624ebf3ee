import ./problem { Problem }
import ./season { Season }

// The first three are a burst by time, and the next two by label.
const picture_list = """
  file,game,children,rating,burst,taken
  owls/1.jpg,Owls,Ann,3,,2026-05-02 10:15:03
  owls/2.jpg,Owls,nobody,3,,2026-05-02 10:15:05
  owls/3.jpg,Owls,Ann,3,,2026-05-02 10:15:07
  owls/4.jpg,Owls,Ann,3,slide,2026-05-02 10:15:04
  owls/5.jpg,Owls,Ann,3,slide,
  cubs/1.jpg,Cubs,Ann,3,slide,2026-05-02 10:15:03
  Zo\u{eb}.jpg,Cubs,Ann,3,,
  """

fn season_with(rows: Str) -> Season {
  Season.parse(picture_list, "child,permission\nAnn,yes", "file,allow\n{rows}".bytes)
}

fn refused(rows: Str, audience: Audience = :public) -> Text {
  season = season_with(rows).for_audience(audience)
  season.pictures.filter(each => not season.may_share(each)).map(each => each.file).join(" ")
}

test "a veto gives a path or a copy's name, in any case" {
  file = each("cubs/1.jpg", "./cubs/1.jpg", " CUBS/1.JPG ", "cubs-1.jpg", "Cubs-1.JPG")
  expect refused("{file},") == "cubs/1.jpg"
  expect refused("ZOE\u{308}.jpg,") == "Zo\u{eb}.jpg"
}

test "a veto covers its whole burst, and no shot with another label or game" {
  expect refused("owls/{each(1, 2, 3)}.jpg,") == "owls/1.jpg owls/2.jpg owls/3.jpg"
  expect refused("owls/{each(4, 5)}.jpg,") == "owls/4.jpg owls/5.jpg"
}

test "only the word team spares the team's album" {
  for_public = "cubs/1.jpg,{each("team", "Team\u{a0}ONLY")}"
  expect refused(for_public, :team) == "" and refused(for_public, :public) == "cubs/1.jpg"
  for_all = "cubs/1.jpg,{each("", "yes", "no", "public", "teams")}"
  expect refused(for_all, :team) == "cubs/1.jpg" and refused(for_all, :public) == "cubs/1.jpg"
}

test "of several vetoes on a burst, the strictest counts" {
  other = "owls/{each(4, 5)}.jpg,team"
  rows = each("owls/4.jpg,\n{other}", "{other}\nowls/4.jpg,")
  expect refused(rows, :team) == "owls/4.jpg owls/5.jpg"
}

test "the list is read as the others are" {
  answers = "child,permission\nAnn,yes"
  season = Season.parse(picture_list, answers, "\u{feff}Why; FILE\r\n;\r\nblurry;cubs/1.jpg".bytes)
  expect not season.may_share(season.pictures[5]) and season.unused_columns == ["why"]
  expect Season.parse(picture_list, answers, each("", "cubs/1.jpg").bytes) fails Problem {
    message: `vetoes.csv needs a column headed "file"`,
  }
}

test "the first veto that names no picture is a mistake, and the others still count" {
  file = each("x.jpg", "1.jpg", "owls", "owls/1", "owls\\1.jpg", "../owls/1.jpg", "Zoe.jpg", "")
  rows = "cubs/1.jpg,\n,\n{file},{each("team", "no")}\ny.jpg,\nowls/5.jpg,"
  expect season_with(rows).for_audience(each(Audience.all)).mistake
    == Problem { message: "vetoes.csv, line 4: no listed picture is called \"{file}\"" }
  expect refused(rows) == "owls/4.jpg owls/5.jpg cubs/1.jpg"
}

test "a path isn't taken for a copy's name that it would share" {
  list = "file,game,children,rating\na-b/c.jpg,,Ann,3"
  expect Season.parse(list, "child,permission", "file\na/b-c.jpg".bytes).mistake is not none
}

test "a bad time counts as blank, and changes no other shot's" {
  list = picture_list.replace("10:15:07", "10:15")
  season = Season.parse(list, "child,permission\nAnn,yes", "file\nowls/1.jpg".bytes)
  expect season.pictures.filter(each => season.is_vetoed(each)).map(each => each.file)
    == ["owls/1.jpg", "owls/2.jpg"]
}
