// What `batch` prints: comma-separated headings, a row for each lot, and a row of totals.
part proofs/summary

import big { Integer }
import csv
import ./batch { Listing, Outcome }
import ./checks { CheckedContract }
import ./contract { Definition }
import ./headings
import ./lot { Lot }
import ./names { delivered_name, lot_heading, payable_name, sum_row_name, total_deducted_name }
import ./numeral { format_units, power_of_ten, units_in }
import ./settlement { Settlement, deducted, is_settlement_of }

// A column of figures. `defined` has the position of a deduction or a weight in the contract.
type Column = delivered | defined(Int) | deducted | payable

// The settled figure that belongs in this column.
spec fn Column.value(self, settled: Settlement) -> Int {
  match self {
    :delivered => settled.delivered.value()
    :defined(at) => {
      figure = settled.figures.get(at) else return 0
      if figure is :weight(weight) { weight.value() } else { deducted(figure) }
    }
    :deducted => settled.figures.sum(deducted)
    :payable => settled.payable.value()
  }
}

// What a lot adds to this column's total, in units of the given decimal place.
spec fn Column.share(self, listing: Listing, places: Int) -> Int {
  :settled(settled) = listing.outcome else return 0
  @value(settled) * big.power(10, places - settled.places)
}

spec fn Column.sum(self, listings: [Listing], places: Int) -> Int {
  listings.sum(listing => @share(listing, places))
}

spec fn are_settled_under(listings: [Listing], checked: CheckedContract) -> Bool {
  every listing in listings {
    if listing.outcome is :settled(settled) {
      any lot: Lot { is_settlement_of(settled, checked, lot) }
    }
  }
}

// Whether there's a column for each deduction and each weight, in order, and no other.
spec fn are_defined_by(columns: [Column], definitions: [Definition]) -> Bool {
  definition = definitions.last() else return columns.is_empty()
  last = definitions.size - 1
  if definition.meaning is :lab_result(_) { return are_defined_by(columns, definitions[..last]) }
  columns.last() is some(:defined(at))
    and at == last
    and are_defined_by(columns[..columns.size - 1], definitions[..last])
}

spec fn are_columns_for(columns: [Column], definitions: [Definition]) -> Bool {
  columns.size >= 3
    and columns[0] is :delivered
    and are_defined_by(columns[1..columns.size - 2], definitions)
    and columns[columns.size - 2] is :deducted
    and columns[columns.size - 1] is :payable
}

// A settled lot's row has its own figures, to its own places. A rejected lot's has none.
spec fn shows_lot(row: [Text], listing: Listing, columns: [Column]) -> Bool {
  row.size == columns.size + 2 and row[0] == listing.name and match listing.outcome {
    :settled(settled) => row[1] == "settled" and every at, column in columns {
      units_in(row[at + 2], settled.places) == column.value(settled)
    }
    :rejected(_) => row[1] == "rejected" and every cell in row[2..] { cell == "" }
  }
}

spec fn most_places(listings: [Listing], checked: CheckedContract) -> Int {
  claim result >= 0
  claim every listing in listings {
    if listing.outcome is :settled(settled) { settled.places <= result }
  }

  last = listings.last() else return checked.contract.rounding.step.places
  earlier = most_places(listings[..listings.size - 1], checked)
  if last.outcome is :settled(settled) { max(earlier, settled.places) } else { earlier }
}

spec fn shows_totals(row: [Text], listings: [Listing], columns: [Column], places: Int) -> Bool {
  row.size == columns.size + 2 and row[0] == "total" and every at, column in columns {
    units_in(row[at + 2], places) == column.sum(listings, places)
  }
}

spec fn Column.is_deduction(self, definitions: [Definition]) -> Bool {
  self is :defined(at) and definitions.get(at)?.meaning is some(:deduction(_))
}

// The totals add up across. Those of the deductions make the total deducted, and that's the
// difference between the delivered and the payable totals.
pub proof fn totals_add_up(
  listings: [Listing],
  columns: [Column],
  checked: CheckedContract,
  places: Int,
) {
  spec definitions = checked.contract.definitions
  spec total_deducted = Column.deducted.sum(listings, places)

  require are_settled_under(listings, checked), are_columns_for(columns, definitions)

  claim total_deducted == columns.sum(column => {
    if column.is_deduction(definitions) { column.sum(listings, places) } else { 0 }
  })

  claim total_deducted
    == Column.delivered.sum(listings, places) - Column.payable.sum(listings, places)

  prove every listing in listings {
    Column.deducted.share(listing, places)
      == columns.sum(column => deducted_share(column, listing, definitions, places))
  } by {
    shares_add_up(listing, columns, checked, places)
  }

  sum_by_rows_or_columns(
    listings,
    columns,
    (listing, column) => deducted_share(column, listing, definitions, places),
    listing => Column.deducted.share(listing, places),
    column => if column.is_deduction(definitions) { column.sum(listings, places) } else { 0 },
  )
}

pub fn format(checked: CheckedContract, listings: [Listing]) -> Text {
  proved require are_settled_under(listings, checked)

  var text = ""
  for row in table_rows(checked, listings, columns_for(checked.contract.definitions)) {
    csv.add_exact_row(edit text, row, ',', :lf)
  }

  text
}

fn table_rows(
  checked: CheckedContract,
  listings: [Listing],
  columns: [Column],
) -> List<List<Text>> {
  proved require are_settled_under(listings, checked)
  proved require are_columns_for(columns, checked.contract.definitions)

  // Below the headings, each lot has one row, and the last has the exact sum of each column.
  claim result.size == listings.size + 2
    and (every at, listing in listings { shows_lot(result[at + 1], listing, columns) })
    and shows_totals(result[result.size - 1], listings, columns, most_places(listings, checked))

  proof settled_are_balanced(listings, checked)
  var rows: List<List<Text>> = [heading_row(checked, columns)]
  for listing in listings { rows.push(lot_row(listing, columns)) }
  rows.push(total_row(checked, listings, columns))
  rows
}

fn columns_for(definitions: [Definition]) -> List<Column> {
  claim are_columns_for(result, definitions)

  var columns: List<Column> = [:delivered]
  for at, definition in definitions {
    if definition.meaning is not :lab_result(_) { columns.push(:defined(at)) }
  }

  columns + [:deducted, :payable]
}

fn Column.title(self, definitions: [Definition]) -> Text {
  match self {
    :delivered => delivered_name
    :defined(at) => definitions[at].name
    :deducted => total_deducted_name
    :payable => payable_name
  }
}

fn Column.figure(self, settled: Settlement) -> Integer {
  proved require is_balanced(settled)
  claim result.value() == @value(settled) and result.value() >= 0

  match self {
    :delivered => settled.delivered
    :defined(at) => match settled.figures[at] {
      :weight(weight) => weight
      :deduction(charge) => charge.amount
      :lab_result => panic("a lab result has no column")
    }
    :deducted => settled.delivered.sub(settled.payable)
    :payable => settled.payable
  }
}

fn heading_row(checked: CheckedContract, columns: [Column]) -> List<Text> {
  unit = checked.contract.rounding.unit
  var row: List<Text> = [lot_heading, "status"]
  for column in columns {
    row.push(headings.with_unit(column.title(checked.contract.definitions), unit))
  }

  row
}

fn lot_row(listing: Listing, columns: [Column]) -> List<Text> {
  proved require if listing.outcome is :settled(settled) { is_balanced(settled) }
  claim shows_lot(result, listing, columns)

  match listing.outcome {
    :settled(settled) => [listing.name, "settled"]
      + columns.map(column => format_units(column.figure(settled), settled.places))
    :rejected(_) => [listing.name, "rejected"] + List.filled(columns.size, "")
  }
}

fn total_row(checked: CheckedContract, listings: [Listing], columns: [Column]) -> List<Text> {
  proved require are_balanced(listings)
  claim shows_totals(result, listings, columns, most_places(listings, checked))

  var places = checked.contract.rounding.step.places
  for done, listing in listings {
    invariant places == most_places(listings[..done], checked)

    if listing.outcome is :settled(settled) { places = max(places, settled.places) }
  }

  settled_count = listings.count(listing => listing.outcome is :settled(_))
  var row: List<Text> = [sum_row_name, "{settled_count} of {listings.size} settled"]
  for column in columns {
    row.push(format_units(column.total(listings, places), places))
  }

  row
}

// Counts in units of the given decimal place.
fn Column.total(self, listings: [Listing], places: Size) -> Integer {
  proved require are_balanced(listings)
  proved require every listing in listings {
    if listing.outcome is :settled(settled) { settled.places <= places }
  }

  claim result.value() == @sum(listings, places) and result.value() >= 0

  // Lots with the same places are added first, so that one long weight doesn't lengthen them all.
  var subtotals = Map<Size, Integer>()
  for done, listing in listings {
    invariant every own_places, subtotal in subtotals {
      own_places <= places and subtotal.value() >= 0
    }

    invariant scaled_sum(subtotals, places) == @sum(listings[..done], places)

    :settled(settled) = listing.outcome else continue
    subtotal = @figure(settled).add(subtotals.get(settled.places) else Integer.from_int(0))
    proof subtotal_adds(subtotals, settled.places, subtotal, @value(settled), places)
    subtotals[settled.places] = subtotal
  }

  var total = Integer.from_int(0)
  entries = subtotals.entry_list()
  for done, entry in entries {
    invariant total.value() >= 0
    invariant total.value() == entries[..done].sum(earlier => scaled(earlier, places))

    total = total.add(entry.value.mul(power_of_ten(places - entry.key)))
  }

  total
}
