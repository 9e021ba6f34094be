// The names that have a meaning of their own in a contract, a lot, a sheet or the output.
import ./checks { CheckedContract }
import ./contract { Contract }
import ./problem { Problem }

// The two weights that are built in, which no contract can define.
pub const delivered_name = "delivered"
pub const payable_name = "payable"

// The sum of one lot's deductions.
pub const total_deducted_name = "total deducted"

// The row that adds up the lots, in the output and often in the sheet too.
pub const sum_row_name = "total"

// The heading over the lots' names.
pub const lot_heading = "lot"

// The contract works out the payable weight, and its own weights and deductions.
pub spec fn is_worked_out(name: Str, contract: Contract) -> Bool {
  name == payable_name or any definition in contract.definitions {
    definition.name == name and definition.meaning is not :lab_result(_)
  }
}

// Neither a lot nor a sheet may give a name that's worked out, and `giver` says which of them has
// given this one. The problem points to the contract's line that defines the name.
pub fn problem_with_giving(name: Str, checked: CheckedContract, giver: Str) -> Problem? {
  claim (result is not none) == is_worked_out(name, checked.contract)

  var line: Int? = none
  if name != payable_name {
    definition = checked.contract.definitions[try checked.index.get(name)]
    if definition.meaning is :lab_result(_) { return none }
    line = definition.line
  }

  Problem { line, message: "'{name}' is worked out by the contract, so {giver} can't give it" }
}
