import ./problem { Problem }

fn read(rows: Str) -> List<Reply> {
  read_replies(sheet.parse(layout, "child,permission,guest\n{rows}").rows)
}

fn answer_of_ann(rows: Str, audience: Audience = :public) -> Answer {
  answer_for(read(rows), Child("Ann"), audience)
}

test "only a plain yes is a yes" {
  expect answer_of_ann("Ann,{each("yes", "Y", " YES ", "TRUE")},") == :yes
  expect answer_of_ann("Ann,{each("no", "N", "FALSE")},") == :no
  expect answer_of_ann("Ann,{each("yes?", "yes but not online", "maybe", "1")},") == :unclear
}

test "a blank answer and a missing row are both no answer" {
  expect answer_of_ann(each("", "Ann,,", "Anne,yes,")) == :missing
}

test "a yes never overrides another answer, whichever comes first" {
  other = each("no", "", "maybe")
  expect answer_of_ann("Ann,yes,\nANN,{other},") != :yes
  expect answer_of_ann("ann ,{other},\nAnn,yes,") != :yes
  expect answer_of_ann("Ann,yes,\nann,yes,") == :yes
}

test "team only is matched as names are, and is a yes just for the team" {
  said = each("team", "TEAM", "Team Only", " team\u{a0} only", "\u{200b}team")
  expect answer_of_ann("Ann,{said},", :team) == :yes
  expect answer_of_ann("Ann,{said},", :public) == :team_only
}

test "anything else about the team is an odd answer" {
  said = each("teams", "team-only", "teamonly", "not team", "team only?", "public")
  expect answer_of_ann("Ann,{said},", each(Audience.all)) == :unclear
}

test "team only is stricter than a yes, and less strict than any other answer" {
  (other, for_public, for_team) = each(
    ("yes", Answer.team_only, Answer.yes),
    ("no", Answer.no, Answer.no),
    ("", Answer.missing, Answer.missing),
    ("maybe", Answer.unclear, Answer.unclear),
  )
  rows = each("Ann,team,\nAnn,{other},", "Ann,{other},\nAnn,team,")
  expect answer_of_ann(rows, :public) == for_public and answer_of_ann(rows, :team) == for_team
}

test "an accent may be typed either way" {
  expect answer_for(read("Zo\u{eb},yes,\nZoe\u{308},no,"), Child("Zo\u{eb}"), :public) == :no
}

test "the players are those with permission who aren't guests" {
  replies = read("Bo,yes,\nAnn,yes,no\nCy,no,\nDi,yes,yes\nbo,yes,\nEd,yes,\nEd,no,")
  expect players(replies, each(Audience.all)).map(child => child.name) == ["Bo", "Ann"]
}

test "an answer with no name is refused" {
  expect read(each(",no,", "\u{200b},yes,")) fails Problem {
    message: "permissions.csv, line 2: the child's name is blank",
  }
}
