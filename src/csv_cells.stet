// Refuses a file in which a cell runs over more than one line. CSV takes everything from one quote
// to the next for a cell, even if that's other schools' rows.
import csv
import system { no_limit }

// `line` is where the cell starts.
pub data CellOverLines { line: Int }

pub CellOverLines is Shown {
  fn text(self) -> Text {
    "a quote (\") opens a cell that runs over more than one line, on line {@line}"
  }
}

// The cells of the header and of each row, by the CSV library's definition.
pub spec fn cells_in(text: [u8]) -> List<List<List<u8>>> {
  csv.table_of(csv.without_bom(text, true), ',')
}

pub spec fn has_cell_over_lines(table: [List<List<u8>>]) -> Bool {
  any cells in table {
    any cell in cells { cell.has('\n') or cell.has('\r') }
  }
}

spec fn is_csv(text: [u8]) -> Bool { csv.is_table(text, ',', no_limit) }

pub fn check(text: Str) {
  claim if is_csv(csv.without_bom(text, true)) { fails == has_cell_over_lines(cells_in(text)) }

  var reader = csv.reader(text, ',')
  loop {
    invariant reader.names.size == 0 and reader.separator_byte() == ',' and not reader.is_exact()
    invariant not reader.has_failed() and reader.max_cells == no_limit
    invariant if is_csv(csv.without_bom(text, true)) { is_csv(reader.remaining()) }
    invariant has_cell_over_lines(cells_in(text))
      == has_cell_over_lines(csv.table_of(reader.remaining(), ','))

    // A row only goes on to a later line inside a cell. Any other fault is left to `csv.decode`.
    has_row = reader.next() catch e {
      if e.line > reader.line { fail CellOverLines { line: reader.line } }
      return
    }

    if not has_row { return }
    if reader.row.any(cell => cell.has('\n') or cell.has('\r')) {
      fail CellOverLines { line: reader.line }
    }
  }
}
