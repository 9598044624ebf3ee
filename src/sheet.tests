fn read(text: [u8]) -> Sheet {
  parse(Layout { file: "list.csv", required: ["name"], optional: ["kit", "paid"] }, text)
}

test "a spreadsheet's byte-order mark, headings, spaces and blank rows are understood" {
  sheet = read("\u{feff}Kit, NAME ,Phone,\r\nred, Ann ,555,\r\n,,,\r\n,\"Bo, Jr\",,\r\n")
  expect sheet.rows.map(row => "{row.line} {row.cell("name")}/{row.cell("kit")}")
    == ["2 Ann/red", "4 Bo, Jr/"]
  expect sheet.unused_columns == ["phone"]
}

test "the header decides the separator" {
  expect read("name,kit\nAnn;Bo;Cy,red\n").rows[0].cell("name") == "Ann;Bo;Cy"
  expect read("name;kit\n\"Ann;Bo\";red\n").rows[0].cell("name") == "Ann;Bo"
}

test "a flag is yes, no or blank" {
  rows = read("name,paid\na,Yes\nb,no\nc,\nd,soon\n").rows
  expect rows[0].flag("paid") and not rows[1].flag("paid") and not rows[2].flag("paid")
  expect rows[3].flag("paid") fails Problem {
    message: `list.csv, line 5: paid must be yes, no or blank, and not "soon"`,
  }
}

test "a cell that spilled over is never dropped" {
  expect read("name,\nAnn,Bo\n") fails Problem {
    message: `list.csv, line 2: "Bo" has no column heading`,
  }

  expect read("name,kit\nAnn,Bo,red\n") fails Problem { .. }
}

test "a sheet that can't be read is refused" {
  expect read(each("", "kit\nred\n")) fails Problem {
    message: `list.csv needs a column headed "name"`,
  }

  expect read(each("name,Name\na,b\n", "name\n\"Ann\n")) fails Problem { .. }
  expect read([0xe9, '\n']) fails Problem {
    message: `list.csv isn't UTF-8 text. Save it as "CSV UTF-8"`,
  }
}
