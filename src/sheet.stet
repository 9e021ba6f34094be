// A sheet of lots: a row of headings, and then a row for each lot.
import ./checks { CheckedContract }
import ./headings { Column, Layout }
import ./lot { Lot }
import ./measurement { Level, Measurement }
import ./names { delivered_name }
import ./numeral { Numeral, units_in }
import ./problem { Problem, Rejected }
import ./quantity { Quantity }
import ./rows { Row }
import ./syntax { a_number, with_plain_spaces }

// A lot's row, which begins on `line`.
pub data Entry { line: Int, name: Text, reading: Reading }

pub type Reading = lot(Lot) | unreadable(Reasons)

pub type Reasons = List<Text> where not it.is_empty()

// Why the cell in column `at` can't be read.
data Fault { at: Int, reason: Text }

// The text gives just the number that its digits spell.
spec fn is_spelled_by(quantity: Quantity, text: Str, unit: Str) -> Bool {
  number = quantity.number
  quantity.unit == unit
    and units_in(text.trim_suffix(unit).trim_end(), number.places) == number.digits.value()
}

// An empty cell gives nothing, and any other gives a limit if, and only if, it begins with `<`.
spec fn is_read_from(given: Measurement?, cell: Str, unit: Str) -> Bool {
  measured = given else return cell == ""
  cell != "" and match cell.strip_prefix("<") {
    some(rest) => measured.is_limit and is_spelled_by(measured.quantity, rest.trim_start(), unit)
    none => not measured.is_limit and is_spelled_by(measured.quantity, cell, unit)
  }
}

// A no-break space counts as an ordinary one.
spec fn text_in(cells: [Text], column: Column) -> Text? {
  (try cells.get(column.at)).replace("\u{a0}", " ").replace("\u{202f}", " ")
}

// The lot has what its cells give, and nothing else.
spec fn is_lot_in(lot: Lot, cells: [Text], layout: Layout) -> Bool {
  text_in(cells, layout.delivered) is some(weight)
    and weight != ""
    and not weight.starts_with("<")
    and is_spelled_by(lot.delivered, weight, layout.delivered.unit)
    and (every name, _ in lot.results { name != delivered_name and layout.results.has(name) })
    and every name, column in layout.results {
      text_in(cells, column) is some(cell)
        and is_read_from(lot.results.get(name), cell, column.unit)
    }
}

spec fn is_entry_for(entry: Entry, row: Row, layout: Layout) -> Bool {
  entry.line == row.line
    and row.cells.get(layout.names_at) == entry.name
    and if entry.reading is :lot(lot) { is_lot_in(lot, row.cells, layout) } else { true }
}

// Fails only for a fault of the whole sheet. A fault in one lot's cells is kept in its entry.
pub fn parse(text: Str, checked: CheckedContract) -> List<Entry> {
  // Each row after the headings has one entry, in order.
  claim if succeeds {
    any rows.parse(_) returned found {
      any headings.read(_, _) returned layout {
        result.size == found.size - 1
          and every at, entry in result { is_entry_for(entry, found[at + 1], layout) }
      }
    }
  }

  all_rows = rows.parse(text)
  no_lots = Problem { line: none, message: "the sheet has no lots" }
  if all_rows.is_empty() { fail Rejected { problems: [no_lots] } }

  layout = headings.read(all_rows[0], checked)
  if all_rows.size == 1 { fail Rejected { problems: [no_lots] } }

  headings.check_none_among(all_rows[1..])
  all_rows[1..].map(row => Entry {
    line: row.line,
    name: row.cells[layout.names_at],
    reading: read_lot(row.cells, layout),
  })
}

fn read_lot(cells: [Text], layout: Layout) -> Reading {
  claim if result is :lot(lot) { is_lot_in(lot, cells, layout) }

  var results = Map<Text, Measurement>(), faults = List<Fault>()
  for name, column in layout.results {
    invariant every other, _ in results { layout.results.has(other) and not _rest.has(other) }
    invariant every other, done in layout.results {
      if faults.is_empty() and not _rest.has(other) {
        text_in(cells, done) is some(text) and is_read_from(results.get(other), text, done.unit)
      }
    }

    cell = with_plain_spaces(cells[column.at])
    if cell.is_empty() { continue }
    match take parse_result(cell, column) {
      some(measured) => results[name] = measured
      none => faults.push(not_a_number(name, cell, column))
    }
  }

  delivered = read_weight(cells, layout.delivered) catch fault {
    faults.push(fault)
    return unreadable(faults)
  }

  if faults.is_empty() { :lot(Lot { delivered, results }) } else { unreadable(faults) }
}

fn read_weight(cells: [Text], column: Column) -> Quantity {
  cell = with_plain_spaces(cells[column.at])
  if cell.is_empty() {
    fail Fault { at: column.at, reason: "the delivered weight isn't given" }
  }

  number =
    Numeral.parse(without_unit(cell, column)) else fail not_a_number(delivered_name, cell, column)
  Quantity { number, unit: column.unit }
}

fn parse_result(cell: Str, column: Column) -> Measurement? {
  claim if result is not none { is_read_from(result, cell, column.unit) }

  level = try Level.parse(without_unit(cell, column))
  level.in_unit(column.unit)
}

// A cell may repeat its heading's unit.
fn without_unit(cell: Str, column: Column) -> Str { cell.trim_suffix(column.unit).trim_end() }

fn not_a_number(name: Str, cell: Str, column: Column) -> Fault {
  reason = "for '{name}', expected {a_number}, in {column.unit}, but found '{cell}'"
  Fault { at: column.at, reason }
}

// The reasons are in the order of their cells.
fn unreadable(take faults: List<Fault>) -> Reading {
  faults.sort_by(fault => fault.at)
  var reasons = List<Text>()
  for fault in take faults { reasons.push(fault.reason) }
  :unreadable(reasons)
}
