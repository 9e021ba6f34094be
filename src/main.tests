// These tests run the real main on a simulated machine.
import server/scenarios { CommandResult, run_command, start_command, write_file }

const pepper_contract: [u8] = embed "../examples/pepper.contract"

fn with_tool(scene: fn()) {
  scenarios.run(main, autostart: false, files: [("contract", pepper_contract)], scene)
}

fn rejected(lines: [Str]) -> CommandResult {
  CommandResult { exit_code: 1, stderr: lines.join("\n") + "\n" }
}

test "a contract can be checked without a lot" with scenarios {
  with_tool(() => {
    expect run_command("check contract") == CommandResult { stdout: "The contract is valid.\n" }

    write_file(
      "bad",
      """
        round to 1 kg up
        result wet in %
        deduct a = 1% of net when wet > 1%
        deduct b = 1% of gross when wet > 1%
        weight net = delivered
        """,
    )
    expect run_command("check bad") == rejected([
      "bad:3: the basis 'net' is defined later, on line 5",
      "bad:4: the basis 'gross' isn't defined",
    ])
  })
}

test "a wrong command line or an unreadable file exits with 2" with scenarios {
  with_tool(() => {
    expect run_command("check x")
      == CommandResult { exit_code: 2, stderr: "allowance: \"x\": no such file or folder\n" }
    expect run_command("check").exit_code == 2
    expect run_command("--help").stdout.contains("usage")
  })
}

test "a reader that goes away ends the tool with 141" with scenarios {
  with_tool(() => {
    process = start_command("check contract")
    process.close_output()
    expect process.wait_for_exit(1m) == 141
  })
}
