// What `batch` prints: comma-separated headings, a row for each lot, and a row of totals.
import big { Integer }
import csv
import ./batch { Listing, Outcome, total_name }
import ./checks { CheckedContract, payable_name }
import ./contract { Definition }
import ./headings { lot_heading }
import ./lot { delivered_name }
import ./numeral { format_units, power_of_ten }
import ./settlement { Settlement }
import ./statement

// A column of figures. `defined` has the position of a deduction or a weight in the contract.
type Column = delivered | defined(Int) | deducted | payable

pub fn format(checked: CheckedContract, listings: [Listing]) -> Text {
  columns = columns_for(checked.contract.definitions)
  var text = ""
  csv.add_exact_row(edit text, heading_row(checked, columns), ',', :lf)
  for listing in listings {
    csv.add_exact_row(edit text, lot_row(listing, columns), ',', :lf)
  }

  csv.add_exact_row(edit text, total_row(checked, listings, columns), ',', :lf)
  text
}

fn columns_for(definitions: [Definition]) -> List<Column> {
  var columns: List<Column> = [:delivered]
  for at, definition in definitions {
    if definition.meaning is not :lab_result(_) { columns.push(:defined(at)) }
  }

  columns + [:deducted, :payable]
}

fn Column.title(self, definitions: [Definition]) -> Text {
  match self {
    :delivered => delivered_name
    :defined(at) => definitions[at].name
    :deducted => statement.total_name
    :payable => payable_name
  }
}

fn Column.figure(self, settled: Settlement) -> Integer {
  match self {
    :delivered => settled.delivered
    :defined(at) => match settled.figures[at] {
      :weight(weight) => weight
      :deduction(charge) => charge.amount
      :lab_result => panic("a lab result has no column")
    }
    :deducted => settled.delivered.sub(settled.payable)
    :payable => settled.payable
  }
}

fn heading_row(checked: CheckedContract, columns: [Column]) -> List<Text> {
  unit = checked.contract.rounding.unit
  var row: List<Text> = [lot_heading, "status"]
  for column in columns {
    row.push(headings.with_unit(column.title(checked.contract.definitions), unit))
  }

  row
}

fn lot_row(listing: Listing, columns: [Column]) -> List<Text> {
  match listing.outcome {
    :settled(settled) => [listing.name, "settled"]
      + columns.map(column => format_units(column.figure(settled), settled.places))
    :rejected(_) => [listing.name, "rejected"] + List.filled(columns.size, "")
  }
}

fn total_row(checked: CheckedContract, listings: [Listing], columns: [Column]) -> List<Text> {
  var places = checked.contract.rounding.step.places
  for listing in listings {
    if listing.outcome is :settled(settled) { places = max(places, settled.places) }
  }

  settled_count = listings.count(listing => listing.outcome is :settled(_))
  var row: List<Text> = [total_name, "{settled_count} of {listings.size} settled"]
  for column in columns {
    row.push(format_units(column.total(listings, places), places))
  }

  row
}

// Counts in units of the given decimal place.
fn Column.total(self, listings: [Listing], places: Size) -> Integer {
  // Lots with the same places are added first, so that one long weight doesn't lengthen them all.
  var subtotals = Map<Size, Integer>()
  for listing in listings {
    :settled(settled) = listing.outcome else continue
    edit subtotal = subtotals.get_or_insert(settled.places, Integer.from_int(0))
    subtotal = subtotal.add(@figure(settled))
  }

  var total = Integer.from_int(0)
  for own_places, subtotal in subtotals {
    total = total.add(subtotal.mul(power_of_ten(places - own_places)))
  }

  total
}
