// The `statement` command.
import server/scenarios { CommandResult, run_command }
import ../fixtures { mixed_sheet, short_headings }
import ../main { rejected, with_sheet }

test "a lot's statement isn't affected by other lots that are rejected" with scenarios {
  expected = """
    Lot K-1

                    deducted kg  weight kg
    delivered                     12500.00
    cleaning             137.50             1.1% of delivered, as foreign_matter 2.1% is above 1%
    cleaned                       12362.50  delivered - cleaning
    drying               210.72             about 1.7045% of cleaned, as moisture 13.5% is above 12%
    total deducted       348.22
    payable                       12151.78

    Each deduction is rounded to a multiple of 0.01 kg, to the nearest, with halves going up.

    """
  with_sheet(mixed_sheet, () => {
    expect run_command("statement contract a.csv K-1") == CommandResult { stdout: expected }
  })
}

test "any name can be given for a statement, which is then what settle prints" with scenarios {
  name = each("-north", "--7", "K-2, part b", "é")
  with_sheet("{short_headings}\n\" {name} \",12500,2.1,13.5", () => {
    alone = run_command("settle contract lot").stdout
    expect run_command("statement contract a.csv '{name}'")
      == CommandResult { stdout: "Lot {name}\n\n{alone}" }
  })
}

test "there's no statement for a lot that batch would reject, or that isn't there" with scenarios {
  with_sheet("{mixed_sheet},1,1,1", () => {
    expect run_command("statement contract a.csv K-6") == rejected([
      "a.csv:7: lot 'K-6': 2 rows have this name",
      "a.csv:9: lot 'K-6': 2 rows have this name",
    ])
    expect run_command("statement contract a.csv TOTAL")
      == rejected(["a.csv:10: lot 'TOTAL': a row with this name is taken for a sum row"])
    expect run_command("statement contract a.csv ''")
      == rejected(["a.csv:11: lot '': it has no name"])
    expect run_command("statement contract a.csv k-1") == rejected(["a.csv: no lot is named 'k-1'"])
    expect run_command("statement contract a.csv").exit_code == 2
  })
}
