import ./season { Season }

const picture_heading = "file,game,children,rating,pinned,taken"

fn parse(picture_rows: Str, answer_rows: Str) -> Season {
  Season.parse("{picture_heading}\n{picture_rows}", "child,permission,guest\n{answer_rows}")
}

test "the typo that's reported is a time, or else the first in the lists" {
  cells: List<Text> = ["noon", "maybe", "4.5", "soon", "sis"]
  first = each(0..5)
  made = List.filled_by(5, at => if at < first { "" } else { cells[at] })
  season =
    parse("a.jpg,,Ann,,{made[1]},\nb.jpg,,Ann,{made[2]},{made[3]},{made[0]}", "Ann,yes,{made[4]}")
  expect season.mistake?.message.ends_with("\"{cells[first]}\"") == true
}

test "typos leave every answer in force" {
  season = parse("a.jpg,,Ann,4.5,maybe,noon\nb.jpg,,Bo,4.5,maybe,noon", "Ann,yes,sis\nBo,no,bro")
  expect season.pictures.map(picture => season.may_share(picture)) == [true, false]
}

test "a typo doesn't hide a mistake that may be about permission" {
  expect parse("a.jpg,,Ann,4.5,maybe,noon", "Ann,yes,sis\n,no,bro") fails Problem {
    message: "permissions.csv, line 3: the child's name is blank",
  }
}
