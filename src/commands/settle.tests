// The `settle` command: first the lots that it settles, and then those that it rejects.
import server/scenarios { CommandResult, run_command, write_file }
import ../fixtures { pepper_contract, pepper_lot, short_contract }
import ../main { rejected, with_tool }

const capped_rate = "min(moisture - 12%, 3%)"

test "the example lot is settled" with scenarios {
  expected = """
                    deducted kg  weight kg
    delivered                     12500.00
    cleaning             137.50             1.1% of delivered, as foreign_matter 2.1% is above 1%
    cleaned                       12362.50  delivered - cleaning
    drying               210.72             about 1.7045% of cleaned, as moisture 13.5% is above 12%
    dried                         12151.78  cleaned - drying
    low_oil                0.00             none of dried, as volatile_oil 2.4 ml/100g is not below 2.0 ml/100g
    total deducted       348.22
    payable                       12151.78

    Each deduction is rounded to a multiple of 0.01 kg, to the nearest, with halves going up.

    """
  with_tool(() => {
    expect run_command("settle contract lot") == CommandResult { stdout: expected }
  })
}

test "the statement is in the contract's unit" with scenarios {
  expected = """
                    deducted lb  weight lb
    delivered                          900
    total deducted            0
    payable                            900

    Each deduction is rounded to a multiple of 5 lb, always up.

    """
  with_tool(() => {
    write_file("contract", "round to 5 lb up")
    write_file("lot", "delivered = 900 lb")
    expect run_command("settle contract lot") == CommandResult { stdout: expected }
  })
}

test "weights have the delivered weight's places, if it has more than the step" with scenarios {
  terms = """
    round to 0.5 kg half_up
    result moisture in %
    deduct drying = moisture - 12% of delivered when moisture > 12%
    """
  stdout = """
                    deducted kg  weight kg
    delivered                     4000.125
    drying               60.000             1.5% of delivered, as moisture 13.5% is above 12%
    total deducted       60.000
    payable                       3940.125

    Each deduction is rounded to a multiple of 0.5 kg, to the nearest, with halves going up.

    """
  with_tool(() => {
    write_file("contract", terms)
    write_file("lot", "delivered = 4000.125 kg\nmoisture = 13.5%\n")
    expect run_command("settle contract lot") == CommandResult { stdout }
  })
}

test "weights have the step's places, if it has more than the delivered weight" with scenarios {
  terms = """
    round to 0.001 kg half_up
    result moisture in %
    deduct drying = moisture - 12% of delivered when moisture > 12%
    """
  stdout = """
                    deducted kg  weight kg
    delivered                     4000.500
    drying               60.008             1.5% of delivered, as moisture 13.5% is above 12%
    total deducted       60.008
    payable                       3940.492

    Each deduction is rounded to a multiple of 0.001 kg, to the nearest, with halves going up.

    """
  with_tool(() => {
    write_file("contract", terms)
    write_file("lot", "delivered = 4000.5 kg\nmoisture = 13.5%\n")
    expect run_command("settle contract lot") == CommandResult { stdout }
  })
}

test "a rate that's exact to four places of a percent has no 'about'" with scenarios {
  terms = """
    round to 1 kg half_up
    result moisture in %
    deduct drying = moisture - 12% of delivered when moisture > 12%
    """
  stdout = """
                    deducted kg  weight kg
    delivered                        10000
    drying                  123             1.2345% of delivered, as moisture 13.2345% is above 12%
    total deducted          123
    payable                           9877

    Each deduction is rounded to a multiple of 1 kg, to the nearest, with halves going up.

    """
  with_tool(() => {
    write_file("contract", terms)
    write_file("lot", "delivered = 10000 kg\nmoisture = 13.2345%\n")
    expect run_command("settle contract lot") == CommandResult { stdout }
  })
}

test "a longer rate is shown rounded, after 'about', and deducts its exact share" with scenarios {
  terms = """
    round to 0.01 kg half_up
    result moisture in %
    deduct drying = (moisture - 12%) / 3 of delivered when moisture > 12%
    """
  stdout = """
                    deducted kg   weight kg
    delivered                    1000000.00
    drying              6666.67              about 0.6667% of delivered, as moisture 14% is above 12%
    total deducted      6666.67
    payable                       993333.33

    Each deduction is rounded to a multiple of 0.01 kg, to the nearest, with halves going up.

    """
  with_tool(() => {
    write_file("contract", terms)
    write_file("lot", "delivered = 1000000 kg\nmoisture = 14%\n")
    expect run_command("settle contract lot") == CommandResult { stdout }
  })
}

test "a clause's conditions are all shown if they hold, and otherwise the first that doesn't"
    with scenarios {
  with_tool(() => {
    write_file(
      "bands",
      """
        round to 1 kg down
        result moisture in %
        deduct a = 10% of delivered when moisture >= 12% and moisture <= 14%
        deduct b = 10% of delivered when moisture > 12% and moisture < 13%
        """,
    )
    output = run_command("settle bands lot").stdout
    expect output.contains(
      " 10% of delivered, as moisture 13.5% is at least 12% and moisture 13.5% is at most 14%\n"
    )
    expect output.contains(" none of delivered, as moisture 13.5% is not below 13%\n")
  })
}

test "bands that share an edge both deduct, and '* 1%' takes a hundredth of a percentage"
    with scenarios {
  terms = """
    round to 1 kg half_even
    result moisture in %
    deduct damp = 1% of delivered when moisture >= 12% and moisture <= 13.5%
    deduct wet = 3% of delivered when moisture >= 13.5%
    deduct slip = (moisture - 12%) * 1% of delivered when moisture > 12%
    """
  stdout = """
                    deducted kg  weight kg
    delivered                        12450
    damp                    124             1% of delivered, as moisture 13.5% is at least 12% and moisture 13.5% is at most 13.5%
    wet                     374             3% of delivered, as moisture 13.5% is at least 13.5%
    slip                      2             0.015% of delivered, as moisture 13.5% is above 12%
    total deducted          500
    payable                          11950

    Each deduction is rounded to a multiple of 1 kg, to the nearest, with halves going to the even multiple.

    """
  with_tool(() => {
    write_file("contract", terms)
    write_file("lot", "delivered = 12450 kg\nmoisture = 13.5%\n")
    expect run_command("settle contract lot") == CommandResult { stdout }
  })
}

test "a result in another unit is settled as a percentage or a ratio" with scenarios {
  expected = """
                    deducted kg  weight kg
    delivered                     12500.00
    stoning               62.50             0.5% of delivered, as stones 0.5 g/100g is above 0.2 g/100g
    cleaned                       12437.50  delivered - stoning
    handling              62.19             0.5% of cleaned, as stones 0.5 g/100g is above 0.2 g/100g
    low_oil              621.88             5% of cleaned, as oil 1.9 ml/100g is below 2.0 ml/100g
    total deducted       746.57
    payable                       11753.43

    Each deduction is rounded to a multiple of 0.01 kg, to the nearest, with halves going up.

    """
  with_tool(() => {
    write_file(
      "contract",
      """
        round to 0.01 kg half_up
        result stones in g/100g
        result oil in ml/100g
        deduct stoning = stones * 1% of delivered when stones > 0.2 g/100g
        weight cleaned = delivered - stoning
        deduct handling = stones / 100 of cleaned when stones > 0.2 g/100g
        deduct low_oil = 100% - oil / 2.0 of cleaned when oil < 2.0 ml/100g
        """,
    )
    write_file("lot", "delivered = 12500 kg\nstones = 0.5 g/100g\noil = 1.9 ml/100g")
    expect run_command("settle contract lot") == CommandResult { stdout: expected }
  })
}

test "a lot is settled with a result of 100%, and larger ones that have no limit" with scenarios {
  expected = """
                    deducted kg  weight kg
    delivered                      8000.00
    impure                 0.00             none of delivered, as purity 100.00% is not below 99%
    light                 48.00             0.6% of delivered, as density 520 g/l is below 550 g/l
    total deducted        48.00
    payable                        7952.00

    Each deduction is rounded to a multiple of 0.01 kg, to the nearest, with halves going up.

    """
  with_tool(() => {
    write_file(
      "contract",
      """
        round to 0.01 kg half_up
        result purity in %
        result density in g/l
        deduct impure = 100% - purity of delivered when purity < 99%
        deduct light = (550 - density) * 0.02% of delivered when density < 550 g/l
        """,
    )
    write_file(
      "lot",
      "delivered = 8000 kg\npurity = 100.00%\ndensity = 520 g/l\nrecovery = 104%\ngross = 8120 kg",
    )
    expect run_command("settle contract lot") == CommandResult { stdout: expected }
  })
}

test "a contract and a lot may have no-break spaces, and clauses that only just apply"
    with scenarios {
  terms = """
    round to 0.01 kg half_up
    result moisture in %
    result density in g/l
    result stones in %
    deduct exact = 1% of delivered when moisture >=\u{a0}12\u{a0}% and moisture <= 12%
    deduct damp = 2% of delivered when moisture >= 12% and moisture <= 120%
    deduct water = 100% of delivered when moisture >= 100%
    deduct heavy = 0.5% of delivered when density > 550 g/l and stones < 1% and moisture > 2%
    deduct dry = 1% of delivered when moisture <= 0%
    """
  pasted = """
    delivered = 12500\u{a0}kg
    moisture = 12\u{202f}%
    density = 600 g/l
    stones = <\u{a0}0.1%
    """
  stdout = """
                    deducted kg  weight kg
    delivered                     12500.00
    exact                125.00             1% of delivered, as moisture 12% is at least 12% and moisture 12% is at most 12%
    damp                 250.00             2% of delivered, as moisture 12% is at least 12% and moisture 12% is at most 120%
    water                  0.00             none of delivered, as moisture 12% is not at least 100%
    heavy                 62.50             0.5% of delivered, as density 600 g/l is above 550 g/l and stones <0.1% is below 1% and moisture 12% is above 2%
    dry                    0.00             none of delivered, as moisture 12% is not at most 0%
    total deducted       437.50
    payable                       12062.50

    Each deduction is rounded to a multiple of 0.01 kg, to the nearest, with halves going up.

    """
  with_tool(() => {
    write_file("contract", terms)
    write_file("lot", pasted)
    expect run_command("settle contract lot") == CommandResult { stdout }
  })
}

test "a result below the lab's limit is settled, and shown with its sign" with scenarios {
  expected = """
                    deducted kg  weight kg
    delivered                      8000.00
    cleaning               0.00             none of delivered, as foreign_matter <0.1% is not above 1%
    cleaned                        8000.00  delivered - cleaning
    drying               100.00             1.25% of cleaned, as moisture 13.1% is above 12%
    total deducted       100.00
    payable                        7900.00

    Each deduction is rounded to a multiple of 0.01 kg, to the nearest, with halves going up.

    """
  with_tool(() => {
    write_file("contract", short_contract())
    write_file(
      "lot",
      "delivered = 8000 kg\nforeign_matter = <0.1%\nmoisture = 13.1%\nlead = <0.01 ppm\n",
    )
    expect run_command("settle contract lot") == CommandResult { stdout: expected }
  })
}

test "a limit in any unit can rule a clause out, or make it apply" with scenarios {
  expected = """
                    deducted kg  weight kg
    delivered                       2510.0
    toxin                   0.0             none of delivered, as aflatoxin <2 ppb is not above 5 ppb
    low_oil                75.5             3% of delivered, as volatile_oil <0.5 ml/100g is below 2.0 ml/100g
    total deducted         75.5
    payable                         2434.5

    Each deduction is rounded to a multiple of 0.5 kg, to the nearest, with halves going up.

    """
  with_tool(() => {
    write_file(
      "contract",
      """
        round to 0.5 kg half_up
        result aflatoxin in ppb
        result volatile_oil in ml/100g
        deduct toxin = 2% of delivered when aflatoxin > 5 ppb and aflatoxin <= 10 ppb
        deduct low_oil = 3% of delivered when volatile_oil < 2.0 ml/100g
        """,
    )
    write_file("lot", "delivered = 2510 kg\naflatoxin = < 2 ppb\nvolatile_oil = <0.5 ml/100g\n")
    expect run_command("settle contract lot") == CommandResult { stdout: expected }
  })
}

test "a clause that's ruled out shows the condition that fails, and not one that's open"
    with scenarios {
  with_tool(() => {
    clause = "deduct a = 1% of delivered when foreign_matter > 1% and moisture > 12%"
    write_file(
      "contract",
      "round to 1 kg up\nresult foreign_matter in %\nresult moisture in %\n{clause}",
    )
    write_file("lot", "delivered = 100 kg\nforeign_matter = <2%\nmoisture = 11%")
    expect run_command("settle contract lot").stdout
      .contains(" none of delivered, as moisture 11% is not above 12%\n")
  })
}

test "a rate that reaches its cap is settled on a limit, and one that doesn't isn't"
    with scenarios {
  others = "delivered = 1000 kg\nforeign_matter = <0.1%\nmoisture = 11%"
  with_tool(() => {
    write_file("lot", "{others}\nvolatile_oil = <1.4 ml/100g")
    expect run_command("settle contract lot").stdout.contains(
      " 30.00             3% of dried, as volatile_oil <1.4 ml/100g is below 2.0 ml/100g\n"
    )

    write_file("lot", "{others}\nvolatile_oil = <1.5 ml/100g")
    expect run_command("settle contract lot") == rejected([
      "contract:14: for this lot, deduction 'low_oil' has a rate that can't be worked out from"
        + " volatile_oil <1.5 ml/100g",
    ])
  })
}

test "no lot is settled on a basis that's defined later" with scenarios {
  with_tool(() => {
    write_file("contract", pepper_contract.replace("of cleaned", "of dried"))
    expect run_command("settle contract lot")
      == rejected(["contract:11: the basis 'dried' is defined later, on line 12"])
  })
}

test "a mistake in a lot names the lot's file, and can't control the terminal" with scenarios {
  with_tool(() => {
    write_file("lot", "delivered = 100 kg\nmoisture = \u{1b}[2J")
    expect run_command("settle contract lot")
      == rejected([`lot:2: expected a number such as 12 or 0.5, but found '\x1b[2J'`])
  })
}

test "an undeclared result still needs a unit, which can't be a keyword or have a vowel sign"
    with scenarios {
  (line, found) = each(("ph = 5.5", "the end of the line"), ("distillation = 240 min", "'min'"))
  with_tool(() => {
    write_file("lot", concat([pepper_lot, line]))
    expect run_command("settle contract lot")
      == rejected(["lot:6: expected a unit such as kg, % or ml/100g, but found {found}"])

    write_file("lot", concat([pepper_lot, "gross = 5 किलो"]))
    expect run_command("settle contract lot")
      == rejected(["lot:6: expected the end of the line, but found '\u{93f}लो'"])
  })
}

test "a lot with a missing result gets no figures at all" with scenarios {
  with_tool(() => {
    write_file("lot", "delivered = 100 kg\nforeign_matter = 2%\nvolatile_oil = 3 ml/100g")
    expect run_command("settle contract lot") == rejected([
      "contract:11: deduction 'drying' needs the lab result 'moisture', which the lot doesn't give",
      "contract:14: the basis 'dried' depends on the missing lab result 'moisture'",
    ])
  })
}

test "a missing result is reported at each basis that depends on it" with scenarios {
  with_tool(() => {
    write_file("lot", "delivered = 12500 kg\nmoisture = 13.5%\nvolatile_oil = 2.4 ml/100g\n")
    expect run_command("settle contract lot") == rejected([
      "contract:8: deduction 'cleaning' needs the lab result 'foreign_matter', which the lot doesn't give",
      "contract:11: the basis 'cleaned' depends on the missing lab result 'foreign_matter'",
      "contract:14: the basis 'dried' depends on the missing lab result 'foreign_matter'",
    ])
  })
}

test "a lot that gives a figure which the contract works out gets no figures" with scenarios {
  with_tool(() => {
    write_file("contract", short_contract(capped_rate))
    results = "foreign_matter = 2.1%\nmoisture = 13.5%"
    write_file("lot", "delivered = 12500 kg\ncleaned = 12300 kg\n{results}")
    expect run_command("settle contract lot")
      == rejected(["contract:5: 'cleaned' is worked out by the contract, so the lot can't give it"])

    // This is the very figure that the contract would give.
    write_file("lot", "delivered = 12500 kg\n{results}\npayable = 12177.06 kg")
    expect run_command("settle contract lot")
      == rejected(["contract: 'payable' is worked out by the contract, so the lot can't give it"])
  })
}

test "a cap doesn't hide a result above 100%" with scenarios {
  with_tool(() => {
    write_file("contract", short_contract(capped_rate))
    write_file("lot", "delivered = 12500 kg\nforeign_matter = 2.1%\nmoisture = 135%")
    expect run_command("settle contract lot")
      == rejected(["contract:3: 'moisture' can't be above 100%, but the lot gives 135%"])
  })
}

test "a lot gets no figures from a limit that's misplaced, impossible or too high" with scenarios {
  (given, message) = each(
    (
      "<8000 kg\nforeign_matter = 0.5%",
      "lot:1: expected a number such as 12 or 0.5, but found '<8000'",
    ),
    (
      "8000 kg\nforeign_matter = <0.1 g/100g",
      "contract:2: 'foreign_matter' is in %, but the lot gives <0.1 g/100g",
    ),
    (
      "8000 kg\nforeign_matter = 0.5%\nash = <135%",
      "contract:7: 'ash' can't be above 100%, but the lot gives <135%",
    ),
    (
      "8000 kg\nforeign_matter = <2%",
      "contract:4: for this lot, deduction 'cleaning' depends on whether foreign_matter <2% is above 1%",
    ),
  )
  with_tool(() => {
    write_file("contract", "{short_contract()}\nresult ash in %")
    write_file("lot", "delivered = {given}\nmoisture = 11%")
    expect run_command("settle contract lot") == rejected([message])
  })
}
