// A sheet of lots: a row of headings, and then a row for each lot.
import ./checks { CheckedContract }
import ./headings { Column, Layout }
import ./lot { Lot, delivered_name }
import ./measurement { Measurement }
import ./numeral { Numeral, units_in }
import ./problem { Problem, Rejected }
import ./quantity { Quantity }
import ./rows { Row }

// A lot's row, which begins on `line`.
pub data Entry { line: Int, name: Text, reading: Reading }

pub type Reading = lot(Lot) | unreadable(Reasons)

pub type Reasons = List<Text> where not it.is_empty()

// An empty cell gives nothing, and any other gives just the number that its digits spell.
spec fn is_read_from(given: Quantity?, cell: Str, unit: Str) -> Bool {
  quantity = given else return cell == ""
  number = quantity.number
  cell != ""
    and quantity.unit == unit
    and units_in(cell.trim_suffix(unit).trim_end(), number.places) == number.digits.value()
}

// The lot has what its cells give, and nothing else.
spec fn is_lot_in(lot: Lot, cells: [Text], columns: Map<Text, Column>) -> Bool {
  columns.has(delivered_name)
    and (every name, _ in lot.results { name != delivered_name and columns.has(name) })
    and every name, column in columns {
      given = if name == delivered_name {
        some(lot.delivered)
      } else {
        lot.results.get(name)?.quantity
      }

      cells.get(column.at) is some(cell) and is_read_from(given, cell, column.unit)
    }
}

spec fn is_entry_for(entry: Entry, row: Row, layout: Layout) -> Bool {
  entry.line == row.line
    and row.cells.get(layout.names_at) == entry.name
    and if entry.reading is :lot(lot) { is_lot_in(lot, row.cells, layout.columns) } else { true }
}

// Fails only for a fault of the whole sheet. A fault in one lot's cells is kept in its entry.
pub fn parse(text: Str, checked: CheckedContract) -> List<Entry> {
  // Each row after the headings has one entry, in order.
  claim if succeeds {
    any rows.parse(_) returned found {
      any headings.read(_, _) returned layout {
        result.size == found.size - 1
          and every at, entry in result { is_entry_for(entry, found[at + 1], layout) }
      }
    }
  }

  all_rows = rows.parse(text)
  no_lots = Problem { line: none, message: "the sheet has no lots" }
  if all_rows.is_empty() { fail Rejected { problems: [no_lots] } }

  layout = headings.read(all_rows[0], checked)
  if all_rows.size == 1 { fail Rejected { problems: [no_lots] } }

  all_rows[1..].map(row => Entry {
    line: row.line,
    name: row.cells[layout.names_at],
    reading: read_lot(row.cells, layout.columns),
  })
}

fn read_lot(cells: [Text], columns: Map<Text, Column>) -> Reading {
  claim if result is :lot(lot) { is_lot_in(lot, cells, columns) }

  var values = Map<Text, Measurement>(), reasons = List<Text>()
  for name, column in columns {
    invariant every other, _ in values { columns.has(other) and not _rest.has(other) }
    invariant every other, done in columns {
      if reasons.is_empty() and not _rest.has(other) {
        cells.get(done.at) is some(text)
          and is_read_from(values.get(other)?.quantity, text, done.unit)
      }
    }

    cell = cells[column.at]
    if cell.is_empty() {
      if name == delivered_name { reasons.push("the delivered weight isn't given") }
    } else if read_number(cell, column.unit) is some(number) {
      values[name] = Measurement {
        quantity: Quantity { number, unit: column.unit },
        is_limit: false,
      }
    } else {
      wanted = "a number such as 12 or 0.5, in {column.unit}"
      reasons.push("for '{name}', expected {wanted}, but found '{cell}'")
    }
  }

  if not reasons.is_empty() { return :unreadable(reasons) }

  delivered = values.swap_remove(delivered_name) else panic("the delivered weight has a column")
  :lot(Lot { delivered: delivered.quantity, results: values })
}

fn read_number(cell: Str, unit: Str) -> Numeral? {
  Numeral.parse(cell.trim_suffix(unit).trim_end())
}
