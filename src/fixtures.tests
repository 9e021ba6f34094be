// The example files, and other contracts and sheets that several test files use.

pub const pepper_contract: [u8] = embed "../examples/pepper.contract"
pub const pepper_lot: [u8] = embed "../examples/pepper.lot"
pub const pepper_sheet: [u8] = embed "../examples/pepper.csv"
