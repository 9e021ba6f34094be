// The names that have a meaning of their own in a contract, a lot, a sheet or the output.

// The two weights that are built in, which no contract can define.
pub const delivered_name = "delivered"
pub const payable_name = "payable"

// The sum of one lot's deductions.
pub const total_deducted_name = "total deducted"

// The row that adds up the lots, in the output and often in the sheet too.
pub const sum_row_name = "total"

// The heading over the lots' names.
pub const lot_heading = "lot"
