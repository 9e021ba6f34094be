// The names that have a meaning of their own in a contract, a lot, a sheet or the output.
import ./contract { Contract }

// The two weights that are built in, which no contract can define.
pub const delivered_name = "delivered"
pub const payable_name = "payable"

// The sum of one lot's deductions.
pub const total_deducted_name = "total deducted"

// The row that adds up the lots, in the output and often in the sheet too.
pub const sum_row_name = "total"

// The heading over the lots' names.
pub const lot_heading = "lot"

// The contract works out the payable weight, and its own weights and deductions.
pub spec fn is_worked_out(name: Str, contract: Contract) -> Bool {
  name == payable_name or any definition in contract.definitions {
    definition.name == name and definition.meaning is not :lab_result(_)
  }
}

// Each name comes with the line that defines it, if one does.
pub fn worked_out_by(contract: Contract) -> Map<Text, Int?> {
  claim every name: Text { result.has(name) == is_worked_out(name, contract) }

  var lines = Map<Text, Int?>()
  lines[payable_name] = none
  for definition in contract.definitions {
    if definition.meaning is not :lab_result(_) { lines[definition.name] = definition.line }
  }

  lines
}

// Neither a lot nor a sheet may give a name that's worked out. `giver` says which of them did.
pub fn refusal_to_give(name: Str, giver: Str) -> Text {
  "'{name}' is worked out by the contract, so {giver} can't give it"
}
