import ./album as albums
import ./season { Season }

fn report_on(pictures: Str, answers: Str, size: albums.AlbumSize) -> Text {
  season = Season.parse("file,game,children,rating,pinned,burst\n{pictures}", answers)
  describe(albums.plan(season, Set.of(["gone"]), size))
}

test "the report explains each shortfall, and what was left out" {
  pictures = """
    a,Owls,Ann;Sis,3,,x
    b,Owls,Ann,3,,x
    c,Cubs,Bo,3,,
    d,Cubs,Bo;Cy,3,yes,
    e,Bats,Gus,3,,
    f,,,3,,
    gone,,Ann,3,,
    """
  answers =
    "child,permission,guest,phone\nAnn,yes,,\nBo,yes,,\nCy,no,,\nDi,yes,,\nEd,ask,,\nSis,yes,yes,"
  expect report_on(pictures, answers, 6) == """
    Album: 3 pictures, from 3 usable of 7 listed.
    That's 3 short of the 6 asked for.
    Fair share: 2 pictures each. 2 players are short.

    Child  In album  Short by  Usable  Listed  Note
    Ann           2         0       2       3
    Bo            1         1       1       2  their other pictures can't be used
    Cy            0         -       0       1  family said no
    Di            0         2       0       0  needs more pictures
    Ed            0         -       0       0  unclear answer, taken as no
    Sis           1         -       1       1  guest
    Gus           0         -       0       1  no answer, taken as no

    Game    In album
    Owls           2
    Cubs           1
    Bats           0
    (none)         0

    Left out d, which is pinned but lacks permission.
    Left out gone, whose file is missing or empty.
    Left out 1 picture with a blank list of children.
    Used 1 picture from the same burst as another.
    Ignored the column "phone".

    """
}

test "the report says when pins leave no room" {
  text = report_on("a,,Ann,3,yes,\nb,,Ann,3,yes,\nc,,Bo,3,,", "child,permission\nAnn,y\nBo,y", 1)
  expect text.contains("That's more than the 1 asked for, since every pin stays.\n")
  expect text.contains("Fair share: 1 picture each. 1 player is short.\n")
  expect text.contains(
    "Bo            0         1       1       1  needs a larger album or fewer pins\n"
  )
}

test "a larger album isn't called for if the search gave up" {
  season =
    Season.parse("file,game,children,rating\na,,Ann,3\nb,,Bo,1", "child,permission\nAnn,y\nBo,y")
  bo = standings.of_album(albums.plan(season, Set(), 1))[1]
  expect remark(bo, gave_up: false) == "needs a larger album or fewer pins"
  expect remark(bo, gave_up: true) == "no room found, with too many choices to try"
}

test "the summary writes large numbers alike" {
  expect report_on("a,,Ann,3,,", "child,permission\nAnn,y", 2000).lines()[1..3] == [
    "That's 1,999 short of the 2,000 asked for.",
    "Fair share: 2,000 pictures each. 1 player is short.",
  ]
}

test "a picture without children is listed as showing nobody" {
  season = Season.parse("file,game,children,rating\nfield,,nobody,2", "child,permission")
  expect changes(albums.plan(season, Set(), 1), [], [], []) == "add  field  2/5  nobody\n\n"
}

test "a list can't put control characters in the report" {
  text = report_on("\u{1b}a,\u{1b}b,\u{1b}c,3,yes,", "child,permission,\u{1b}d", 1)
  expect not text.has(0x1b)
}

test "hidden names are in the order of their bytes, and can't control the terminal" {
  season = Season.parse("file,game,children,rating", "child,permission")
  latin1 = system.decode_file_name(['.', 0xc0, 'x'])
  expect notes(albums.plan(season, Set(), 1), [".\u{e9}", latin1, ".\n"])
    == "Hidden in the album, and not checked: .\u{fffd}, .\u{fffd}x, .\u{e9}\n"
}

test "players, shares and notes follow the audience" {
  season = Season.parse(
    "file,game,children,rating\na,,Ann,3\nb,,Ann;Bo,3\nc,,Sis,3",
    "child,permission,guest\nAnn,yes,\nBo,team,\nSis,team,yes",
  )
  expect describe(albums.plan(season, Set(), 4)).lines()[..8] == [
    "Album: 1 picture, from 1 usable of 3 listed.",
    "That's 3 short of the 4 asked for.",
    "Fair share: 4 pictures each. 1 player is short.",
    "",
    "Child  In album  Short by  Usable  Listed  Note",
    "Ann           1         3       1       2  their other pictures can't be used",
    "Bo            0         -       0       1  team only",
    "Sis           0         -       0       1  team only",
  ]
  expect describe(albums.plan(season.for_audience(:team), Set(), 4)).lines()[..9] == [
    "For the team only.",
    "Album: 3 pictures, from 3 usable of 3 listed.",
    "That's 1 short of the 4 asked for.",
    "Fair share: 2 pictures each. 1 player is short.",
    "",
    "Child  In album  Short by  Usable  Listed  Note",
    "Ann           2         0       2       2",
    "Bo            1         1       1       1  needs more pictures",
    "Sis           1         -       1       1  guest",
  ]
}

test "the note on vetoes counts what would otherwise have permission, missing or not" {
  pictures = """
    file,game,children,rating,pinned,burst
    a,,Ann,3,yes,x
    gone,,Ann,3,,x
    b,,Cy,3,,x
    c,,,3,,x
    d,,Ann,3,,y
    e,,Ann,3,,y
    """
  season = Season.parse(pictures, "child,permission\nAnn,y", "file\nb\nc".bytes)
  expect notes(albums.plan(season, Set.of(["gone"]), 2), []).lines() == [
    "Left out a, which is pinned but lacks permission.",
    "Left out 1 picture with a blank list of children.",
    "Left out 2 pictures because of vetoes.",
    "Used 1 picture from the same burst as another.",
  ]
}

test "the note on ratings counts just what would be usable but for the minimum" {
  pictures = """
    file,game,children,rating,pinned,burst
    low,,Ann,2,,
    blank,,nobody,,,
    pinned,,Ann,1,yes,x
    good,,Ann,3,,x
    gone,,Ann,1,,
    refused,,Ann;Cy,1,,
    vetoed,,Ann,1,,
    unlisted,,,1,,
    """
  season = Season.parse(pictures, "child,permission\nAnn,y", "file\nvetoed".bytes)
  expect notes(albums.plan(season, Set.of(["gone"]), 8, min_rating: 3), []).lines() == [
    "Left out gone, whose file is missing or empty.",
    "Left out 1 picture with a blank list of children.",
    "Left out 1 picture because of vetoes.",
    "Left out 2 pictures rated below 3.",
    "Used 1 picture from the same burst as another.",
  ]
}

test "a lower minimum is called for once a short player's usable pictures are all in" {
  pictures = """
    file,game,children,rating,pinned
    a,,Ann,1,yes
    b,,Ann;Bo;Cy;Sis,2,
    c,,Bo,3,
    d,,Cy;Flo,5,
    e,,Di;Flo,1,
    gone,,Ed,1,
    """
  answers = "child,permission,guest\nAnn,y,\nBo,y,\nCy,y,\nDi,y,\nEd,y,\nFlo,n,\nSis,y,y"
  planned = albums.plan(Season.parse(pictures, answers), Set.of(["gone"]), 1, min_rating: 3)
  expect children_table(planned, standings.of_album(planned)).lines() == [
    "Child  In album  Short by  Usable  Listed  Note",
    "Ann           1         0       1       2",
    "Bo            0         1       1       2  needs a larger album or fewer pins",
    "Cy            0         1       0       2  needs a lower --min-rating",
    "Di            0         1       0       1  their other pictures can't be used",
    "Ed            0         1       0       1  their other pictures can't be used",
    "Flo           0         -       0       2  family said no",
    "Sis           0         -       0       1  guest",
  ]
}

test "a copy goes for its rating only if it has permission, and is below the minimum" {
  season = Season.parse(
    "file,game,children,rating\na,,Ann,5\nb,,Ann,3\nowls/c,,Ann,2\nd,,Cy,2\ne,,Ann,2",
    "child,permission\nAnn,y",
  )
  planned = albums.plan(season, Set(), 1, min_rating: 3)
  withdrawn = Withdrawal { name: "d", fate: :removed }
  expect changes(planned, ["a", "b", "owls-c", "d"], [withdrawn], []).lines()[..4] == [
    "remove  b       to make room",
    "remove  d       no longer permitted or listed",
    "remove  owls-c  rated below 3",
    "",
  ]
}
