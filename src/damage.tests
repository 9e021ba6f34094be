// Changes a byte of each example file, or cuts it short.
import ./batch
import ./checks
import ./contract
import ./fixtures { pepper_contract, pepper_lot, pepper_sheet }
import ./lot
import ./settlement
import ./sheet
import ./statement
import ./summary

test "damaged input is settled or rejected, and never crashes" (
  position: u16,
  new_byte: u8?,
  in_lot: Bool,
) {
  var terms = copy pepper_contract, results = copy pepper_lot
  edit damaged = if in_lot { results } else { terms }
  index = Int(position) % damaged.size
  if new_byte is some(byte) { damaged[index] = byte } else { damaged.truncate(index) }

  checked = checks.check(contract.parse(terms.utf8_lossy())) catch _ { return }
  measured = lot.parse(results.utf8_lossy()) catch _ { return }
  settled = settlement.settle(checked, measured) catch _ { return }
  expect statement.format(checked, measured, settled).contains("\npayable ")
}

test "a damaged sheet is settled or rejected, and never crashes" (position: u16, new_byte: u8?) {
  var damaged = copy pepper_sheet
  index = Int(position) % damaged.size
  if new_byte is some(byte) { damaged[index] = byte } else { damaged.truncate(index) }

  checked = checks.check(contract.parse(pepper_contract.utf8_lossy()))
  entries = sheet.parse(damaged.utf8_lossy(), checked) catch _ { return }
  expect summary.format(checked, batch.settle(checked, entries)).contains("\ntotal,")
}
