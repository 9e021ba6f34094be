// The `batch` command: first the sheets that it settles in full, then those with rejected lots, and
// last those that are rejected whole, as they are by `statement` too.
import server/scenarios { CommandResult, run_command, write_file }
import ../fixtures { mixed_sheet, pepper_headings, short_headings, supplier_headings }
import ../main { rejected, with_sheet, with_tool }

const short_summary_headings = "lot,status,delivered (kg),cleaning (kg),cleaned (kg),drying (kg),"
  + "total deducted (kg),payable (kg)"

const pepper_summary_headings = "lot,status,delivered (kg),cleaning (kg),cleaned (kg),drying (kg),"
  + "dried (kg),low_oil (kg),total deducted (kg),payable (kg)"

test "a sheet is settled as a spreadsheet saves it" with scenarios {
  saved = """
    \u{feff}supplier,moisture (%),lot,delivered (kg),foreign_matter (%)
    "Hill Estate, Block 2",13.5%,K-1,12500,2.1
    ,,,,
    n/a, 11.8 ,"K-2, part ""b\"\"",8000 kg,0.8
    ,12.4,K-3,4000.125,1.5

    """
  expected = """
    {short_summary_headings}
    K-1,settled,12500.00,137.50,12362.50,210.72,348.22,12151.78
    "K-2, part ""b\"\"",settled,8000.00,0.00,8000.00,0.00,0.00,8000.00
    K-3,settled,4000.125,20.000,3980.125,18.090,38.090,3962.035
    total,3 of 3 settled,24500.125,157.500,24342.625,228.810,386.310,24113.815

    """
  with_sheet(saved.replace("\n", "\r\n"), () => {
    expect run_command("batch contract a.csv") == CommandResult { stdout: expected }
  })
}

test "an address on two lines, or one cell like a heading, is still read" with scenarios {
  text = """
    {supplier_headings}
    A,"Hill Estate, Block 2,
    Kumily, Idukki, Kerala, India",1000,2,13,2
    B,delivered (late),2000,2,13,2
    lot,",",3000,1,12,2
    D,"
    Lake Farm, Block 1",500,1,12,1.9

    """
  stdout = """
    {pepper_summary_headings}
    A,settled,1000.00,10.00,990.00,11.25,978.75,0.00,21.25,978.75
    B,settled,2000.00,20.00,1980.00,22.50,1957.50,0.00,42.50,1957.50
    lot,settled,3000.00,0.00,3000.00,0.00,3000.00,0.00,0.00,3000.00
    D,settled,500.00,0.00,500.00,0.00,500.00,2.50,2.50,497.50
    total,4 of 4 settled,6500.00,30.00,6470.00,33.75,6436.25,2.50,66.25,6433.75

    """
  with_tool(() => {
    write_file("a.csv", text)
    expect run_command("batch contract a.csv") == CommandResult { stdout }
  })
}

test "a row named 'Sum' and names that differ in case are paid, and 'total deducted' is ignored"
    with scenarios {
  terms = """
    round to 0.5 lb half_down
    result moisture in %
    deduct drying = moisture - 12% of delivered when moisture > 12%
    """
  text = """
    lot,delivered (lb),moisture (%),total deducted (lb)
    K-1,1025,13,200
    k-1,1026,13,
    Sum,2051,13,200

    """
  stdout = """
    lot,status,delivered (lb),drying (lb),total deducted (lb),payable (lb)
    K-1,settled,1025.0,10.0,10.0,1015.0
    k-1,settled,1026.0,10.5,10.5,1015.5
    Sum,settled,2051.0,20.5,20.5,2030.5
    total,3 of 3 settled,4102.0,41.0,41.0,4061.0

    """
  with_sheet(text, () => {
    write_file("contract", terms)
    expect run_command("batch contract a.csv") == CommandResult { stdout }
  })
}

test "a sheet's results may be below a limit, which a statement shows" with scenarios {
  text = """
    {short_headings}
    K-1,12500,2.1,13.5
    K-2,8000,<0.1,13.1
    K-3,4000,< 0.05%,12
    K-4,6000,"<0.50 %",11

    """
  listed = """
    {short_summary_headings}
    K-1,settled,12500.00,137.50,12362.50,210.72,348.22,12151.78
    K-2,settled,8000.00,0.00,8000.00,100.00,100.00,7900.00
    K-3,settled,4000.00,0.00,4000.00,0.00,0.00,4000.00
    K-4,settled,6000.00,0.00,6000.00,0.00,0.00,6000.00
    total,4 of 4 settled,30500.00,137.50,30362.50,310.72,448.22,30051.78

    """
  stated = """
    Lot K-3

                    deducted kg  weight kg
    delivered                      4000.00
    cleaning               0.00             none of delivered, as foreign_matter <0.05% is not above 1%
    cleaned                        4000.00  delivered - cleaning
    drying                 0.00             none of cleaned, as moisture 12% is not above 12%
    total deducted         0.00
    payable                        4000.00

    Each deduction is rounded to a multiple of 0.01 kg, to the nearest, with halves going up.

    """
  with_sheet(text, () => {
    expect run_command("batch contract a.csv") == CommandResult { stdout: listed }
    expect run_command("statement contract a.csv K-3") == CommandResult { stdout: stated }
  })
}

test "rejected lots are listed with no figures, and their reasons are given" with scenarios {
  stdout = """
    {short_summary_headings}
    K-1,settled,12500.00,137.50,12362.50,210.72,348.22,12151.78
    K-2,rejected,,,,,,
    K-3,rejected,,,,,,
    K-4,settled,3000.00,0.00,3000.00,17.05,17.05,2982.95
    K-5,settled,6000.00,0.00,6000.00,0.00,0.00,6000.00
    K-6,rejected,,,,,,
    K-7,settled,2200.00,0.00,2200.00,50.00,50.00,2150.00
    K-6,rejected,,,,,,
    TOTAL,rejected,,,,,,
    total,4 of 9 settled,23700.00,137.50,23562.50,277.77,415.27,23284.73

    """
  stderr = """
    a.csv:3: lot 'K-2': deduction 'drying' needs the lab result 'moisture', which the lot doesn't give (line 6 of the contract)
    a.csv:4: lot 'K-3': 'moisture' can't be above 100%, but the lot gives 135% (line 3 of the contract)
    a.csv:7: lot 'K-6': 2 rows have this name
    a.csv:9: lot 'K-6': 2 rows have this name
    a.csv:10: lot 'TOTAL': a row with this name is taken for a sum row

    """
  with_sheet(mixed_sheet, () => {
    expect run_command("batch contract a.csv") == CommandResult { exit_code: 4, stdout, stderr }
  })
}

test "a lot may leave out a result that no clause names, but not misspell a number" with scenarios {
  text = """
    lot,delivered (kg),oil (ml/100g),ash (%)
    A,1010,1.9,
    B,1010,1.9 ml/100g,6
    C,999.999,1.9%,6
    ,1010,1.9,6
    D,"1,010",1.9,6

    """
  stdout = """
    lot,status,delivered (kg),low_oil (kg),total deducted (kg),payable (kg)
    A,settled,1010.0,5.5,5.5,1004.5
    B,settled,1010.0,5.5,5.5,1004.5
    C,rejected,,,,
    ,rejected,,,,
    D,rejected,,,,
    total,2 of 5 settled,2020.0,11.0,11.0,2009.0

    """
  stderr = """
    a.csv:4: lot 'C': for 'oil', expected a number such as 12 or 0.5, in ml/100g, but found '1.9%'
    a.csv:5: lot '': it has no name
    a.csv:6: lot 'D': for 'delivered', expected a number such as 12 or 0.5, in kg, but found '1,010'

    """
  with_sheet(text, () => {
    write_file(
      "contract",
      """
        round to 0.5 kg up
        result oil in ml/100g
        result ash in %
        deduct low_oil = (2.0 - oil) * 5% of delivered when oil < 2.0 ml/100g
        """,
    )
    expect run_command("batch contract a.csv") == CommandResult { exit_code: 4, stdout, stderr }
  })
}

test "a cell that only looks like a limit is still unreadable" with scenarios {
  text = """
    {short_headings}
    K-1,<5000,0.5,11
    K-2,5000,<0.00,11
    K-3,5000,<,11
    K-4,5000,<=0.1,11
    K-5,5000,>5,11
    K-6,5000,ND,11
    K-7,5000,<0.1,
    K-8,5000,<0.1,11

    """
  stdout = """
    {short_summary_headings}
    K-1,rejected,,,,,,
    K-2,rejected,,,,,,
    K-3,rejected,,,,,,
    K-4,rejected,,,,,,
    K-5,rejected,,,,,,
    K-6,rejected,,,,,,
    K-7,rejected,,,,,,
    K-8,settled,5000.00,0.00,5000.00,0.00,0.00,5000.00
    total,1 of 8 settled,5000.00,0.00,5000.00,0.00,0.00,5000.00

    """
  stderr = """
    a.csv:2: lot 'K-1': for 'delivered', expected a number such as 12 or 0.5, in kg, but found '<5000'
    a.csv:3: lot 'K-2': for 'foreign_matter', expected a number such as 12 or 0.5, in %, but found '<0.00'
    a.csv:4: lot 'K-3': for 'foreign_matter', expected a number such as 12 or 0.5, in %, but found '<'
    a.csv:5: lot 'K-4': for 'foreign_matter', expected a number such as 12 or 0.5, in %, but found '<=0.1'
    a.csv:6: lot 'K-5': for 'foreign_matter', expected a number such as 12 or 0.5, in %, but found '>5'
    a.csv:7: lot 'K-6': for 'foreign_matter', expected a number such as 12 or 0.5, in %, but found 'ND'
    a.csv:8: lot 'K-7': deduction 'drying' needs the lab result 'moisture', which the lot doesn't give (line 6 of the contract)

    """
  with_sheet(text, () => {
    expect run_command("batch contract a.csv") == CommandResult { exit_code: 4, stdout, stderr }
  })
}

test "a cell's number may have no-break spaces beside it, but not inside it" with scenarios {
  text = """
    {pepper_headings}
    K-1,12500\u{a0}kg,2.1,13.5\u{202f}%,2.4
    K-2,1000,<\u{a0}0.1\u{a0}%,13,2
    K-3,1\u{a0}000,2,13,2

    """
  stdout = """
    {pepper_summary_headings}
    K-1,settled,12500.00,137.50,12362.50,210.72,12151.78,0.00,348.22,12151.78
    K-2,settled,1000.00,0.00,1000.00,11.36,988.64,0.00,11.36,988.64
    K-3,rejected,,,,,,,,
    total,2 of 3 settled,13500.00,137.50,13362.50,222.08,13140.42,0.00,359.58,13140.42

    """
  stderr = """
    a.csv:4: lot 'K-3': for 'delivered', expected a number such as 12 or 0.5, in kg, but found '1 000'

    """
  with_tool(() => {
    write_file("a.csv", text)
    expect run_command("batch contract a.csv") == CommandResult { exit_code: 4, stdout, stderr }
  })
}

test "a sum row isn't paid, wherever its name has 'total'" with scenarios {
  text = """
    {pepper_headings}
    A,1000,2,13,2
    Hill Estate Total,1000,2,13,2
    B,1000,2,13,2
    SUBTOTAL,1000,2,13,2
    Grand Total,2000,2,13,2
    Total:,2000,2,13,2

    """
  stdout = """
    {pepper_summary_headings}
    A,settled,1000.00,10.00,990.00,11.25,978.75,0.00,21.25,978.75
    Hill Estate Total,rejected,,,,,,,,
    B,settled,1000.00,10.00,990.00,11.25,978.75,0.00,21.25,978.75
    SUBTOTAL,rejected,,,,,,,,
    Grand Total,rejected,,,,,,,,
    Total:,rejected,,,,,,,,
    total,2 of 6 settled,2000.00,20.00,1980.00,22.50,1957.50,0.00,42.50,1957.50

    """
  stderr = """
    a.csv:3: lot 'Hill Estate Total': a row with this name is taken for a sum row
    a.csv:5: lot 'SUBTOTAL': a row with this name is taken for a sum row
    a.csv:6: lot 'Grand Total': a row with this name is taken for a sum row
    a.csv:7: lot 'Total:': a row with this name is taken for a sum row

    """
  with_tool(() => {
    write_file("a.csv", text)
    expect run_command("batch contract a.csv") == CommandResult { exit_code: 4, stdout, stderr }
    expect run_command("statement contract a.csv 'Grand Total'")
      == rejected(["a.csv:6: lot 'Grand Total': a row with this name is taken for a sum row"])
  })
}

test "a sheet that's rejected as a whole gets no figures" with scenarios {
  (text, message) = each(
    (
      "lot,delivered (kg),cleaned (kg),foreign_matter (%),moisture (%)\nK-1,12500,,2.1,13.5\n",
      "a.csv:1: 'cleaned' is worked out by the contract, so the sheet can't give it",
    ),
    (
      "lot,delivered (lb),foreign_matter (%),moisture (%)\nK-1,12500,2.1,13.5\n",
      "a.csv:1: the heading 'delivered (lb)' has to be 'delivered (kg)'",
    ),
    (
      "{short_headings}\nK-1,12500,2.1,13.5\nK-2,8000,0,8,13.5\n",
      "a.csv:3: the row has 5 cells, but the sheet has 4 headings",
    ),
    ("{short_headings}\nK-1,12500,2.1,13.5\n\"K-2,1,1,1\n", "a.csv:3: a quote isn't closed"),
    (short_headings, "a.csv: the sheet has no lots"),
  )
  command = each("batch contract a.csv", "statement contract a.csv K-1")
  with_sheet(text, () => {
    expect run_command(command) == rejected([message])

    write_file("contract", "round to 1 kg up\nweight net = gross")
    expect run_command(command) == rejected(["contract:2: 'gross' isn't defined"])
  })
}

test "any words in parentheses at a heading's end count as its unit" with scenarios {
  (heading, message) = each(
    ("cleaning (done by)", "'cleaning' is worked out by the contract, so the sheet can't give it"),
    ("delivered (by whom)", "'delivered' has more than one column"),
  )
  with_tool(() => {
    write_file("a.csv", "{pepper_headings},{heading}\nA,1000,2,13,2,Hill Estate\n")
    expect run_command("batch contract a.csv") == rejected(["a.csv:1: {message}"])
  })
}

test "two sheets that are joined end to end get no figures" with scenarios {
  swapped = "lot,delivered (kg),moisture (%),foreign_matter (%),volatile_oil (ml/100g)"
  (mark, second) = (each("", "\u{feff}"), each(swapped, pepper_headings))
  with_tool(() => {
    write_file("a.csv", "{mark}{pepper_headings}\nA,1000,2,13,2\n{mark}{second}\nB,1000,13,2,2\n")
    for command in ["statement contract a.csv B", "batch contract a.csv"] {
      expect run_command(command)
        == rejected(["a.csv:3: this is another row of headings: are two sheets joined?"])
    }
  })
}

test "a second sheet's line is given even if it's wider, or its headings are quoted"
    with scenarios {
  (second, message) = each(
    ("{pepper_headings},note", "the row has 6 cells, but the sheet has 5 headings"),
    ("\"lot\",\"delivered (kg)\",a,b,c", "this is another row of headings: are two sheets joined?"),
    ("\u{feff}\"lot\",\"delivered (kg)\",a,b,c", "an unquoted cell contains a quote"),
  )
  with_tool(() => {
    write_file("a.csv", "{pepper_headings}\nA,1000,2,13,2\n{second}\n")
    expect run_command("batch contract a.csv") == rejected(["a.csv:3: {message}"])
  })
}

test "a sheet with ditto marks gets no figures" with scenarios {
  text = """
    {supplier_headings}
    A,Hill Estate,1000,2,13,2
    B,",2000,2,13,2
    C,",3000,1,12,2

    """
  with_tool(() => {
    write_file("a.csv", text)
    for command in ["batch contract a.csv", "statement contract a.csv B"] {
      expect run_command(command)
        == rejected(["a.csv:3: a lone quote joins this line to a later one: is it a ditto mark?"])
    }
  })
}
