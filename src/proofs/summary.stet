// The lemmas behind the claims on the summary.
part of summary

// All that the summary relies on of a lot's figures.
spec fn is_balanced(settled: Settlement) -> Bool {
  settled.figures.sum(deducted) == settled.delivered.value() - settled.payable.value()
    and 0 <= settled.payable.value() <= settled.delivered.value()
    and every figure in settled.figures {
      if figure is :weight(weight) { weight.value() >= 0 } else { deducted(figure) >= 0 }
    }
}

spec fn are_balanced(listings: [Listing]) -> Bool {
  every listing in listings {
    if listing.outcome is :settled(settled) { is_balanced(settled) }
  }
}

proof fn settled_are_balanced(listings: [Listing], checked: CheckedContract) {
  require are_settled_under(listings, checked)
  claim are_balanced(listings)

  prove every settled: Settlement, lot: Lot {
    if is_settlement_of(settled, checked, lot) { is_balanced(settled) }
  } by {
    if is_settlement_of(settled, checked, lot) {
      settlement.figures_are_in_range(settled, checked, lot)
    }
  }
}

// A subtotal is kept under its own number of places.
spec fn scaled(subtotal: MapEntry<Size, Integer>, places: Int) -> Int {
  subtotal.value.value() * big.power(10, places - subtotal.key)
}

spec fn scaled_sum(subtotals: Map<Size, Integer>, places: Int) -> Int {
  subtotals.entry_list().sum(subtotal => scaled(subtotal, places))
}

proof fn subtotal_adds(
  subtotals: Map<Size, Integer>,
  own_places: Size,
  subtotal: Integer,
  figure: Int,
  places: Int,
) {
  require subtotal.value()
    == figure + if subtotals.get(own_places) is some(was) { was.value() } else { 0 }
  claim map_with_entry(subtotals.entry_list(), own_places, subtotal)
      .sum(entry => scaled(entry, places))
    == scaled_sum(subtotals, places) + figure * big.power(10, places - own_places)

  map_sum_with(subtotals.entry_list(), own_places, subtotal, entry => scaled(entry, places))
}
