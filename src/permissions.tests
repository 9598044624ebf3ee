import ./problem { Problem }

// A typo is a failure here too.
fn read(rows: Str) -> List<Reply> {
  var typos = Typos()
  replies = read_replies(sheet.parse(layout, "child,permission,guest\n{rows}").rows, edit typos)
  if typos.first is some(typo) { fail typo }
  replies
}

fn answer_of_ann(rows: Str, audience: Audience = :public) -> Answer {
  answer_for(read(rows), Child("Ann"), audience)
}

test "only a plain yes is a yes" {
  expect answer_of_ann("Ann,{each("yes", "Y", " YES ", "TRUE")},") == :yes
  expect answer_of_ann("Ann,{each("no", "N", "FALSE")},") == :no
  expect answer_of_ann("Ann,{each("yes?", "yes but not online", "maybe", "1")},") == :unclear
}

test "a blank answer and a missing row are both no answer" {
  expect answer_of_ann(each("", "Ann,,", "Anne,yes,")) == :missing
}

test "a yes never overrides another answer, whichever comes first" {
  other = each("no", "", "maybe")
  expect answer_of_ann("Ann,yes,\nANN,{other},") != :yes
  expect answer_of_ann("ann ,{other},\nAnn,yes,") != :yes
  expect answer_of_ann("Ann,yes,\nann,yes,") == :yes
}

test "team only is matched as names are, and is a yes just for the team" {
  said = each("team", "TEAM", "Team Only", " team\u{a0} only", "\u{200b}team")
  expect answer_of_ann("Ann,{said},", :team) == :yes
  expect answer_of_ann("Ann,{said},", :public) == :team_only
}

test "anything else about the team is an odd answer" {
  said = each("teams", "team-only", "teamonly", "not team", "team only?", "public")
  expect answer_of_ann("Ann,{said},", each(Audience.all)) == :unclear
}

test "team only is stricter than a yes, and less strict than any other answer" {
  (other, for_public, for_team) = each(
    ("yes", Answer.team_only, Answer.yes),
    ("no", Answer.no, Answer.no),
    ("", Answer.missing, Answer.missing),
    ("maybe", Answer.unclear, Answer.unclear),
  )
  rows = each("Ann,team,\nAnn,{other},", "Ann,{other},\nAnn,team,")
  expect answer_of_ann(rows, :public) == for_public and answer_of_ann(rows, :team) == for_team
}

test "an accent may be typed either way" {
  expect answer_for(read("Zo\u{eb},yes,\nZoe\u{308},no,"), Child("Zo\u{eb}"), :public) == :no
}

test "the players are those with permission who aren't guests" {
  replies = read("Bo,yes,\nAnn,yes,no\nCy,no,\nDi,yes,yes\nbo,yes,\nEd,yes,\nEd,no,")
  expect players(replies, each(Audience.all)).map(child => child.name) == ["Bo", "Ann"]
}

test "an answer with no name is refused" {
  expect read(each(",no,", "\u{200b},yes,")) fails Problem {
    message: "permissions.csv, line 2: the child's name is blank",
  }
}

// What may stand between two semicolons, and the child whom it names.
table Piece | typed: Str   | child: Str {
  ann       | "Ann"        | "Ann"
  bo        | " Bo\u{a0}"  | "Bo"
  both      | "Ann and Bo" | "Ann and Bo"
  surname   | "Lee, Cy"    | "Lee, Cy"
  empty     | ""           | ""
  spaces    | "  "         | ""
  invisible | " \u{200b}"  | ""
}

table Wording | cell: Str | answer: Answer {
  yes         | "yes"     | :yes
  team        | "team"    | :team_only
  no          | "no"      | :no
  odd         | "maybe"   | :unclear
  blank       | ""        | :missing
}

data DrawnRow { pieces: List<Piece>, wording: Wording, is_guest: Bool }

test "an answer counts for every child whom it names, in order, and for no other" (
  rows: [DrawnRow; 3],
) {
  var list = "", expected = List<Reply>()
  for at, row in rows {
    list.add(
      "\"{row.pieces.map(piece => piece.typed).join(";")}\",{row.wording.cell},{row.is_guest}\n"
    )
    named = row.pieces.filter(piece => not piece.child.is_empty())
    if named.is_empty() {
      expect read(list) fails Problem(problem)
        and problem.message == "permissions.csv, line {at + 2}: the child's name is blank"
      return
    }

    for piece in named {
      expected.push(Reply {
        child: Child(piece.child),
        answer: row.wording.answer,
        is_guest: row.is_guest,
      })
    }

    expect read(list) == expected
  }
}
