// A sheet of lots: a row of headings, and then a row for each lot.
import ./checks { CheckedContract }
import ./headings { Column, Layout }
import ./lot { Lot, delivered_name }
import ./measurement { Measurement, can_be_limit, limit_sign }
import ./numeral { Numeral, units_in }
import ./problem { Problem, Rejected }
import ./quantity { Quantity }
import ./rows { Row }
import ./syntax { with_plain_spaces }

// A lot's row, which begins on `line`.
pub data Entry { line: Int, name: Text, reading: Reading }

pub type Reading = lot(Lot) | unreadable(Reasons)

pub type Reasons = List<Text> where not it.is_empty()

// The text gives just the number that its digits spell.
spec fn is_spelled_by(quantity: Quantity, text: Str, unit: Str) -> Bool {
  number = quantity.number
  quantity.unit == unit
    and units_in(text.trim_suffix(unit).trim_end(), number.places) == number.digits.value()
}

// An empty cell gives nothing, and any other gives a limit if, and only if, it begins with `<`.
spec fn is_read_from(given: Measurement?, cell: Str, unit: Str) -> Bool {
  measured = given else return cell == ""
  cell != "" and match cell.strip_prefix("<") {
    some(rest) => measured.is_limit and is_spelled_by(measured.quantity, rest.trim_start(), unit)
    none => not measured.is_limit and is_spelled_by(measured.quantity, cell, unit)
  }
}

// A no-break space counts as an ordinary one.
spec fn text_in(cells: [Text], column: Column) -> Text? {
  (try cells.get(column.at)).replace("\u{a0}", " ").replace("\u{202f}", " ")
}

// The lot has what its cells give, and nothing else.
spec fn is_lot_in(lot: Lot, cells: [Text], columns: Map<Text, Column>) -> Bool {
  columns.has(delivered_name)
    and (every name, _ in lot.results { name != delivered_name and columns.has(name) })
    and every name, column in columns {
      text_in(cells, column) is some(cell)
        and if name == delivered_name {
          cell != ""
            and not cell.starts_with("<")
            and is_spelled_by(lot.delivered, cell, column.unit)
        } else {
          is_read_from(lot.results.get(name), cell, column.unit)
        }
    }
}

spec fn is_entry_for(entry: Entry, row: Row, layout: Layout) -> Bool {
  entry.line == row.line
    and row.cells.get(layout.names_at) == entry.name
    and if entry.reading is :lot(lot) { is_lot_in(lot, row.cells, layout.columns) } else { true }
}

// Fails only for a fault of the whole sheet. A fault in one lot's cells is kept in its entry.
pub fn parse(text: Str, checked: CheckedContract) -> List<Entry> {
  // Each row after the headings has one entry, in order.
  claim if succeeds {
    any rows.parse(_) returned found {
      any headings.read(_, _) returned layout {
        result.size == found.size - 1
          and every at, entry in result { is_entry_for(entry, found[at + 1], layout) }
      }
    }
  }

  all_rows = rows.parse(text)
  no_lots = Problem { line: none, message: "the sheet has no lots" }
  if all_rows.is_empty() { fail Rejected { problems: [no_lots] } }

  layout = headings.read(all_rows[0], checked)
  if all_rows.size == 1 { fail Rejected { problems: [no_lots] } }

  headings.check_not_repeated(all_rows[1..])
  all_rows[1..].map(row => Entry {
    line: row.line,
    name: row.cells[layout.names_at],
    reading: read_lot(row.cells, layout.columns),
  })
}

fn read_lot(cells: [Text], columns: Map<Text, Column>) -> Reading {
  claim if result is :lot(lot) { is_lot_in(lot, cells, columns) }

  var values = Map<Text, Measurement>(), reasons = List<Text>()
  for name, column in columns {
    invariant every other, _ in values { columns.has(other) and not _rest.has(other) }
    invariant values.get(delivered_name)?.is_limit != true
    invariant every other, done in columns {
      if reasons.is_empty() and not _rest.has(other) {
        text_in(cells, done) is some(text) and is_read_from(values.get(other), text, done.unit)
      }
    }

    cell = with_plain_spaces(cells[column.at])
    if cell.is_empty() {
      if name == delivered_name { reasons.push("the delivered weight isn't given") }
    } else if read_cell(cell, column.unit) is some(measured)
        and not (measured.is_limit and name == delivered_name) {
      values[name] = measured
    } else {
      wanted = "a number such as 12 or 0.5, in {column.unit}"
      reasons.push("for '{name}', expected {wanted}, but found '{cell}'")
    }
  }

  if not reasons.is_empty() { return :unreadable(reasons) }

  delivered = values.swap_remove(delivered_name) else panic("the delivered weight has a column")
  :lot(Lot { delivered: delivered.quantity, results: values })
}

fn read_cell(cell: Str, unit: Str) -> Measurement? {
  is_limit = cell.starts_with(limit_sign)
  text = if is_limit { cell.trim_prefix(limit_sign).trim_start() } else { cell }
  number = try Numeral.parse(text.trim_suffix(unit).trim_end())
  if is_limit and not can_be_limit(number) { return none }
  Measurement { quantity: Quantity { number, unit }, is_limit }
}
