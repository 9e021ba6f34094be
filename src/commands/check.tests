// The `check` command.
import server/scenarios { CommandResult, run_command, write_file }
import ../fixtures { pepper_contract }
import ../main { rejected, with_tool }

test "a contract can be checked without a lot" with scenarios {
  with_tool(() => {
    expect run_command("check contract") == CommandResult { stdout: "The contract is valid.\n" }

    write_file(
      "bad",
      """
        round to 1 kg up
        result wet in %
        deduct a = 1% of net when wet > 1%
        deduct b = 1% of gross when wet > 1%
        weight net = delivered
        """,
    )
    expect run_command("check bad") == rejected([
      "bad:3: the basis 'net' is defined later, on line 5",
      "bad:4: the basis 'gross' isn't defined",
    ])
  })
}

test "a deduction that states no basis is rejected" with scenarios {
  with_tool(() => {
    write_file("contract", pepper_contract.replace(" of cleaned", ""))
    expect run_command("check contract") == rejected([
      "contract:11: deduction 'drying' states no basis: follow its rate with 'of delivered', or with"
        + " 'of' and a weight defined above",
    ])
  })
}
