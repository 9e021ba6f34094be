// The example files, and other contracts and sheets that several test files use.

pub const pepper_contract: [u8] = embed "../examples/pepper.contract"
pub const pepper_lot: [u8] = embed "../examples/pepper.lot"
pub const pepper_sheet: [u8] = embed "../examples/pepper.csv"

pub const pepper_headings =
  "lot,delivered (kg),foreign_matter (%),moisture (%),volatile_oil (ml/100g)"

pub const supplier_headings =
  "lot,supplier,delivered (kg),foreign_matter (%),moisture (%),volatile_oil (ml/100g)"

// Like the pepper contract, but with no clause about oil.
pub fn short_contract(drying_rate: Str = "(moisture - 12%) / 88%") -> Text {
  """
    round to 0.01 kg half_up
    result foreign_matter in %
    result moisture in %
    deduct cleaning = foreign_matter - 1% of delivered when foreign_matter > 1%
    weight cleaned = delivered - cleaning
    deduct drying = {drying_rate} of cleaned when moisture > 12%
    """
}

pub const short_headings = "lot,delivered (kg),foreign_matter (%),moisture (%)"

// Under the short contract, K-1, K-4, K-5 and K-7 are settled, and the rest are rejected.
pub const mixed_sheet = """
  {short_headings}
  K-1,12500,2.1,13.5
  K-2,8000,0.8,
  K-3,4000,1.5,135
  K-4,3000,<0.1,12.5
  K-5,6000,1.0,12.0
  K-6,5000,1.2,13
  K-7,2200,0.5,14
  K-6,5000,1.2,13
  TOTAL,45700,1.2,13

  """
