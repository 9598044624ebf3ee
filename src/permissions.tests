import ./problem { Problem }

fn read(rows: Str) -> List<Reply> {
  read_replies(sheet.parse(layout, "child,permission,guest\n{rows}").rows)
}

fn answer_of_ann(rows: Str) -> Answer { answer_for(read(rows), Child("Ann")) }

test "only a plain yes is a yes" {
  expect answer_of_ann("Ann,{each("yes", "Y", " YES ", "TRUE")},") == :yes
  expect answer_of_ann("Ann,{each("no", "N", "FALSE")},") == :no
  expect answer_of_ann("Ann,{each("yes?", "yes but not online", "maybe", "1")},") == :unclear
}

test "a blank answer and a missing row are both no answer" {
  expect answer_of_ann(each("", "Ann,,", "Anne,yes,")) == :missing
}

test "a yes never overrides another answer, whichever comes first" {
  other = each("no", "", "maybe")
  expect answer_of_ann("Ann,yes,\nANN,{other},") != :yes
  expect answer_of_ann("ann ,{other},\nAnn,yes,") != :yes
  expect answer_of_ann("Ann,yes,\nann,yes,") == :yes
}

test "an accent may be typed either way" {
  expect answer_for(read("Zo\u{eb},yes,\nZoe\u{308},no,"), Child("Zo\u{eb}")) == :no
}

test "the players are those with permission who aren't guests" {
  replies = read("Bo,yes,\nAnn,yes,no\nCy,no,\nDi,yes,yes\nbo,yes,\nEd,yes,\nEd,no,")
  expect players(replies).map(child => child.name) == ["Bo", "Ann"]
}

test "an answer with no name is refused" {
  expect read(each(",no,", "\u{200b},yes,")) fails Problem {
    message: "permissions.csv, line 2: the child's name is blank",
  }
}
