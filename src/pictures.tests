import ./problem { Problem }

// A typo is a failure here too.
fn read_list(text: Str) -> List<Picture> {
  var typos = Typos()
  listed = read_pictures(sheet.parse(layout, text).rows, edit typos)
  if typos.first is some(typo) { fail typo }
  listed
}

fn read(rows: Str) -> List<Picture> { read_list("file,game,children,rating,pinned\n{rows}") }

test "a row becomes a picture" {
  expect read("./may/1.jpg,Owls,Ann; Bo Li ;,4,yes") == [
    Picture {
      file: "may/1.jpg",
      game: "Owls",
      children: [Child("Ann"), Child("Bo Li")],
      stars: 4,
      is_pinned: true,
    },
  ]
  expect read("may/1.jpg,,Ann,,")[0].copy_name() == "may-1.jpg"
}

test "a name is matched whole, in any case" {
  picture = read("1.jpg,,ANN;Bo Li,,")[0]
  expect picture.shows(Child("Ann")) and not picture.shows(Child("Bo"))
}

test "a picture of nobody differs from one whose children aren't listed" {
  expect read("1.jpg,,Nobody,,")[0].children is some([])
  expect read("1.jpg,,{each("", " ", " ; ")},,")[0].children is none
}

test "a rating is from 0 to 5 stars, and blank is 0" {
  expect read("a,,Ann,,\nb,,Ann,0,\nc,,Ann,5,").map(picture => picture.stars) == [0, 0, 5]
  text = each("6", "-1", "4.5", "good", "99999999999999999999")
  expect read("a,,Ann,{text},") fails Problem {
    message: "pictures.csv, line 2: the rating must be a whole number from 0 to 5, and not \"{text}\"",
  }
}

test "a path can't leave the season's folder, or name a hidden file" {
  file =
    each("", "/etc/passwd", "../a.jpg", "a/../b.jpg", "a//b.jpg", "a/", ".fair-album", "Thumbs.db")
  expect read("{file},,Ann,3,") fails Problem {
    message: "pictures.csv, line 2: \"{file}\" isn't the path of a picture inside the season's folder",
  }
}

test "two rows can't share a name in the album" {
  expect read("a/1.jpg,,Ann,,\n{each("a/1.jpg", "./a/1.jpg", "a-1.jpg")},,Bo,,") fails Problem {
    message: `pictures.csv, line 3: the picture on line 2 would also be copied as "a-1.jpg"`,
  }

  expect read("a.jpg,,Ann,,\nA.JPG,,Bo,,") fails Problem { .. }
}

test "games and bursts are matched in any case, and bursts are found by label or by time" {
  text = """
    file,game,children,rating,burst,taken
    1,Owls,Ann,,slide,
    2,OWLS,Ann,,Slide,
    3,owls,Ann,,,2026:05:02 10:15:03
    4,Owls,Ann,,,2026:05:02 10:15:04
    5,Cubs,Ann,,slide,
    """
  expect read_list(text).map(each => "{each.game} {each.burst}")
    == ["Owls 0", "Owls 0", "Owls 2", "Owls 2", "Cubs 4"]
  expect read_list("{text}\n6,,Ann,,,noon") fails Problem {
    message: `pictures.csv, line 7: taken must look like 2026-05-02 10:15:03, and not "noon"`,
  }
}
