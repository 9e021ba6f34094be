import ./contract
import ./sheet

const terms = """
  round to 0.5 lb up
  weight gross = delivered
  result wet in %
  deduct drying = wet - 10% of gross when wet > 10%
  weight dried = gross - drying
  """

fn summary_of(rows: Str, contract_text: Str = terms) -> Text {
  checked = checks.check(contract.parse(contract_text))
  format(checked, batch.settle(checked, sheet.parse("lot,delivered (lb),wet (%)\n{rows}", checked)))
}

test "each lot has its own places, and the totals have the most of any settled lot" {
  expect summary_of("A,100,12\nB,1.00001,\nC,50.125,11\nD,7.25,10") == """
    lot,status,delivered (lb),gross (lb),drying (lb),dried (lb),total deducted (lb),payable (lb)
    A,settled,100.0,100.0,2.0,98.0,2.0,98.0
    B,rejected,,,,,,
    C,settled,50.125,50.125,1.000,49.125,1.000,49.125
    D,settled,7.25,7.25,0.00,7.25,0.00,7.25
    total,3 of 4 settled,157.375,157.375,3.000,154.375,3.000,154.375

    """
}

test "with no lot settled, the totals are zero to the step's places" {
  expect summary_of("A,1.000,").lines()[2] == "total,0 of 1 settled,0.0,0.0,0.0,0.0,0.0,0.0"
}

test "totals are exact beyond 64 bits, under a contract with no clauses" {
  sum = "100000000000000000000"
  expect summary_of("A,99999999999999999999,\nB,1,", "round to 1 lb up").lines()[3]
    == "total,2 of 2 settled,{sum},0,{sum}"
}

test "a name is printed as it's given, and quoted only where that's needed" {
  (given, printed) = each(
    (`"K 1"`, "K 1"),
    ("=1+1", "=1+1"),
    ("007", "007"),
    ("Idukki é;'", "Idukki é;'"),
    (`"a,b"`, `"a,b"`),
    (`"a""b"`, `"a""b"`),
    ("\"a\r\nb\"", "\"a\r\nb\""),
  )
  expect summary_of("{given},1,1").contains("\n{printed},settled,1.0,")
}
