// The lemmas behind the claims on the summary.
part of summary

// All that the summary relies on of a lot's figures.
spec fn is_balanced(settled: Settlement) -> Bool {
  settled.figures.sum(deducted) == settled.delivered.value() - settled.payable.value()
    and 0 <= settled.payable.value() <= settled.delivered.value()
    and every figure in settled.figures {
      if figure is :weight(weight) { weight.value() >= 0 } else { deducted(figure) >= 0 }
    }
}

spec fn are_balanced(listings: [Listing]) -> Bool {
  every listing in listings {
    if listing.outcome is :settled(settled) { is_balanced(settled) }
  }
}

proof fn settled_are_balanced(listings: [Listing], checked: CheckedContract) {
  require are_settled_under(listings, checked)
  claim are_balanced(listings)

  prove every settled: Settlement, lot: Lot {
    if is_settlement_of(settled, checked, lot) { is_balanced(settled) }
  } by {
    if is_settlement_of(settled, checked, lot) {
      settlement.figures_are_in_range(settled, checked, lot)
    }
  }
}

// A subtotal is kept under its own number of places.
spec fn scaled(subtotal: MapEntry<Size, Integer>, places: Int) -> Int {
  subtotal.value.value() * big.power(10, places - subtotal.key)
}

spec fn scaled_sum(subtotals: Map<Size, Integer>, places: Int) -> Int {
  subtotals.entry_list().sum(subtotal => scaled(subtotal, places))
}

proof fn subtotal_adds(
  subtotals: Map<Size, Integer>,
  own_places: Size,
  subtotal: Integer,
  figure: Int,
  places: Int,
) {
  require subtotal.value()
    == figure + if subtotals.get(own_places) is some(was) { was.value() } else { 0 }
  claim map_with_entry(subtotals.entry_list(), own_places, subtotal)
      .sum(entry => scaled(entry, places))
    == scaled_sum(subtotals, places) + figure * big.power(10, places - own_places)
}

spec fn deducted_share(
  column: Column,
  listing: Listing,
  definitions: [Definition],
  places: Int,
) -> Int {
  if column.is_deduction(definitions) { column.share(listing, places) } else { 0 }
}

spec fn deducted_value(column: Column, settled: Settlement, definitions: [Definition]) -> Int {
  if column.is_deduction(definitions) { column.value(settled) } else { 0 }
}

// One lot's shares of the totals add up across.
proof fn shares_add_up(listing: Listing, columns: [Column], checked: CheckedContract, places: Int) {
  spec definitions = checked.contract.definitions

  require are_settled_under([listing], checked), are_columns_for(columns, definitions)

  claim Column.deducted.share(listing, places)
    == columns.sum(column => deducted_share(column, listing, definitions, places))

  :settled(settled) = listing.outcome else return
  defined = columns[1..columns.size - 2]
  deductions_have_columns(defined, definitions.size, settled, definitions)
  sum_scaled(
    columns,
    big.power(10, places - settled.places),
    column => deducted_value(column, settled, definitions),
    column => deducted_share(column, listing, definitions, places),
  )
}

// The columns for the first `count` definitions hold all of their deductions, once each.
proof fn deductions_have_columns(
  columns: [Column],
  count: Int,
  settled: Settlement,
  definitions: [Definition],
) {
  require 0 <= count <= definitions.size, settled.figures.size == definitions.size
  require every at, figure in settled.figures {
    (figure is :deduction(_)) == (definitions[at].meaning is :deduction(_))
  }

  require are_defined_by(columns, definitions[..count])
  decreases count
  claim columns.sum(column => deducted_value(column, settled, definitions))
    == settled.figures[..count].sum(deducted)

  if count == 0 { return }
  has_column = definitions[count - 1].meaning is not :lab_result(_)
  earlier = if has_column { columns[..columns.size - 1] } else { columns }
  deductions_have_columns(earlier, count - 1, settled, definitions)
}
