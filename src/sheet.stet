// A sheet of lots: a row of headings, and then a row for each lot.
import ./checks { CheckedContract }
import ./headings { Column }
import ./lot { Lot, delivered_name }
import ./numeral { Numeral }
import ./problem { Problem, Rejected }
import ./quantity { Quantity }
import ./rows

// A lot's row, which begins on `line`.
pub data Entry { line: Int, name: Text, reading: Reading }

pub type Reading = lot(Lot) | unreadable(Reasons)

pub type Reasons = List<Text> where not it.is_empty()

// Fails only for a fault of the whole sheet. A fault in one lot's cells is kept in its entry.
pub fn parse(text: Str, checked: CheckedContract) -> List<Entry> {
  all_rows = rows.parse(text)
  no_lots = Problem { line: none, message: "the sheet has no lots" }
  if all_rows.is_empty() { fail Rejected { problems: [no_lots] } }

  layout = headings.read(all_rows[0], checked)
  if all_rows.size == 1 { fail Rejected { problems: [no_lots] } }

  all_rows[1..].map(row => Entry {
    line: row.line,
    name: row.cells[layout.names_at],
    reading: read_lot(row.cells, layout.columns),
  })
}

fn read_lot(cells: [Text], columns: Map<Text, Column>) -> Reading {
  var values = Map<Text, Quantity>(), reasons = List<Text>()
  for name, column in columns {
    cell = cells[column.at]
    if cell.is_empty() {
      if name == delivered_name { reasons.push("the delivered weight isn't given") }
    } else if read_number(cell, column.unit) is some(number) {
      values[name] = Quantity { number, unit: column.unit }
    } else {
      wanted = "a number such as 12 or 0.5, in {column.unit}"
      reasons.push("for '{name}', expected {wanted}, but found '{cell}'")
    }
  }

  if not reasons.is_empty() { return :unreadable(reasons) }

  delivered = values.swap_remove(delivered_name) else panic("the delivered weight has a column")
  :lot(Lot { delivered, results: values })
}

fn read_number(cell: Str, unit: Str) -> Numeral? {
  Numeral.parse(cell.trim_suffix(unit).trim_end())
}
