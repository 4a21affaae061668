// What the input files have in common: CSV with named columns, and errors that give a line.
import csv
import unicode

// `line` is none if it's the file as a whole that's wrong.
pub data Invalid { line: Int?, message: Text }

// Calls `handle` with each row's line number and its cells in `columns`, which are trimmed. Any
// other columns are ignored.
pub fn each_row(text: Str, columns: [Str], handle: fn(Int, [Str]) fails Invalid) fails Invalid {
  {
    // A `named_reader` would refuse a repeated name, even among the columns that are ignored.
    var reader = csv.reader(text, ',')
    names = if reader.next() { reader.row.map(name => name.trim().lower_ascii()) } else { [] }
    positions = columns.map(column => position_of(column, names, columns))
    while reader.next() {
      if reader.row.size != names.size {
        fail csv.ParseError { line: reader.line, kind: :wrong_cell_count }
      }

      handle(reader.line, positions.map(at => reader.row[at].trim()))
    }
  } catch csv.ParseError(e) {
    fail Invalid { line: e.line, message: "{e.kind.message()}" }
  }
}

fn position_of(column: Str, names: [Text], columns: [Str]) -> Int {
  if names.count(name => name == column) > 1 {
    fail Invalid { line: none, message: "two columns are called {column}" }
  }

  names.find_where(name => name == column) else fail Invalid {
    line: none,
    message: "there's no {column} column: the first row has to name {columns.join(", ")}",
  }
}

// Reports a cell that doesn't hold what its column needs.
pub fn bad_cell(line: Int, expected: Str, cell: Str) -> Invalid {
  Invalid { line, message: "expected {expected}, but found '{unicode.truncate(cell, 40)}'" }
}
