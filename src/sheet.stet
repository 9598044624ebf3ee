// Reads a list that a volunteer keeps in a spreadsheet, and has saved as CSV.
import csv
import unicode
import ./problem { Problem }
import ./spelling

pub data Layout { file: Text, required: List<Text>, optional: List<Text> }
pub type Sheet { pub readonly rows: List<Row>, pub readonly unused_columns: List<Text> }
pub type Row { file: Text, pub readonly line: Int, cells: Map<Text, Text> }

// Headings may be in any order or case. Cells are trimmed, and blank rows are skipped.
pub fn parse(layout: Layout, contents: [u8]) -> Sheet {
  text = contents.utf8()
    else fail Problem { message: "{layout.file} isn't UTF-8 text. Save it as \"CSV UTF-8\"" }
  parse_text(layout, text) catch csv.ParseError(e) {
    fail problem_at(layout.file, e.line, "{e.kind.message()}")
  }
}

fn parse_text(layout: Layout, text: Str) -> Sheet {
  // Only the header is used for the guess, since semicolons also separate the names in a cell.
  var reader = csv.named_reader(text, csv.guess_separator(text.trim_start().cut('\n').0))
  reader.rename_columns(heading => spelling.key(heading))
  for column in layout.required {
    if not reader.names.has(column) {
      fail Problem { message: "{layout.file} needs a column headed \"{column}\"" }
    }
  }

  var rows = List<Row>()
  while reader.next() {
    var row = Row { file: layout.file, line: reader.line, cells: Map() }
    for at, cell in reader.row {
      value = unicode.trim(cell)
      if value.is_empty() { continue }

      // It may be a child's name that spilled out of its cell, so it can't be ignored.
      if reader.names[at].is_empty() { fail row.problem("\"{value}\" has no column heading") }
      row.cells[reader.names[at]] = value
    }

    if not row.cells.is_empty() { rows.push(row) }
  }

  known = layout.required + layout.optional
  unused_columns = reader.names.filter(name => not name.is_empty() and not known.has(name))
  Sheet { rows, unused_columns }
}

pub fn Sheet.empty() -> Sheet { Sheet { rows: [], unused_columns: [] } }

// A column that the sheet doesn't have reads as blank.
pub fn Row.cell(self, column: Str) -> Str { @cells.get(column) else "" }

// Reads a yes-or-no column, in which a blank is a no.
pub fn Row.flag(self, column: Str) -> Bool {
  text = @cell(column)
  if text.is_empty() { return false }
  text.to_bool() else fail @problem("{column} must be yes, no or blank, and not \"{text}\"")
}

pub fn Row.problem(self, message: Str) -> Problem { problem_at(@file, @line, message) }

fn problem_at(file: Str, line: Int, message: Str) -> Problem {
  Problem { message: "{file}, line {line}: {message}" }
}
