import ./csv_rows { header, rows_of }

// What may be typed in a cell, and whether it's a whole cell by itself.
table Typed | text: Str           | is_whole: Bool {
  empty     | ""                  | true
  word      | "felt"              | true
  quoted    | `"felt, ""a lot"""` | true
  ditto     | `"`                 | false
  opened    | `"felt`             | false
  closed    | `felt"`             | false
}

// The header and each row have a name and a note, in the first column or the last.
test "every line of a sheet is a row, or the sheet is refused" (
  lines: [(Typed, Typed); 4],
  is_note_first: Bool,
) {
  ending = each("\n", "\r\n")
  var sheet = "", typed = List<Typed>()
  for i, (name, note) in lines {
    rest: Text = if i == 0 { header } else { "{name.text},{i},0,2027-01-06T00:00Z" }
    sheet.add(
      if is_note_first { "{note.text},{rest}{ending}" } else { "{rest},{note.text}{ending}" }
    )
    typed.extend(if i == 0 { [note, note] } else { [name, note] })
  }

  rows = rows_of(sheet) catch _ {
    expect typed.any(cell => not cell.is_whole)
    return
  }

  expect rows.map(row => row.east_km.units) == [1000, 2000, 3000]
}

test "a cell over two lines is refused with its first, wherever it is and however lines end" {
  ending = each("\n", "\r\n")
  inside = each("\n", "\r\n", "\r")
  sheet = [
    header.split(',').list() + ["note"],
    ["Ash", "0", "0", "2027-01-06T00:00Z", "felt"],
    ["", "", "", "", ""],
  ]
  row = each(0..3)
  column = each(0..5)
  var text = "\u{feff}"
  for i, cells in sheet {
    for j, cell in cells {
      text.add(if (i, j) == (row, column) { "\"{cell}{inside}\"" } else { "\"{cell}\"" })
      text.add(if j < 4 { "," } else { ending.repeat(2) })
    }
  }

  expect rows_of(text) fails CellOverLines { line: 1 + 2 * row }
}

test "a ditto mark's line is given, even if the quote that ends its cell is misplaced" {
  row = "Ash,0,0,2027-01-06T00:00Z"
  expect rows_of("{header},note\n{row},\"\n{row},\n{row},\"felt\"\n") fails CellOverLines {
    line: 2,
  }

  expect rows_of("{header},note\n{row},\"\n{row},\n") fails csv.ParseError {
    line: 2,
    kind: :unclosed_quote,
  }

  expect rows_of("{header},note\n{row},5\" tall\n{row},\"\n") fails csv.ParseError {
    line: 2,
    kind: :bare_quote,
  }
}
