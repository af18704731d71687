// Reads the rows of a CSV file that a person keeps, and says where any mistake is.
import csv

pub data Mistake { file: Text, line: Int, message: Text }

pub Mistake is Shown {
  fn text(self) -> Text { "{@file}, line {@line}: {@message}" }
}

// What's wrong with one row. `for_each` adds the file and the line.
pub data BadRow { message: Text }

pub fn text_of(file: Str, take contents: List<u8>) -> Text {
  if contents.find_invalid_utf8() is some(at) {
    line = contents[..at].count(byte => byte == '\n') + 1
    fail Mistake { file, line, message: "it isn't UTF-8 text" }
  }

  contents.into_text() else panic("it has no bad byte")
}

// Passes each row to `accept`. An unknown column is refused and not skipped, since it may hold a
// condition that the airline expects to be enforced.
pub fn for_each<Row: csv.Csv + Owned>(file: Str, text: Str, accept: fn(Row) fails BadRow) {
  var reader = csv.named_reader(text, ',') catch e { fail malformed(file, e) }
  check_columns(reader.names, csv.column_names<Row>()) catch e {
    fail Mistake { file, line: reader.line, message: e.message }
  }

  while (reader.next() catch e { fail malformed(file, e) }) {
    row = reader.decode<Row>(csv.RecordOptions { trim_cells: true }) catch e {
      hint = if e.hint.is_empty() { "" } else { " ({e.hint})" }
      fail Mistake { file, line: reader.line, message: "{e.column} {e.message}{hint}" }
    }

    accept(row) catch e { fail Mistake { file, line: reader.line, message: e.message } }
  }
}

fn check_columns(found: [Text], wanted: [Text]) {
  if found.first_where(name => not wanted.has(name)) is some(unknown) {
    fail BadRow { message: "unknown column '{unknown}'" }
  }

  if wanted.first_where(name => not found.has(name)) is some(missing) {
    fail BadRow { message: "missing column '{missing}'" }
  }
}

fn malformed(file: Str, problem: csv.ParseError) -> Mistake {
  Mistake { file, line: problem.line, message: "{problem.kind.message()}" }
}
