// These tests run the real main on a simulated machine. They cover what all the commands share, and
// those in commands/ use the same helpers for the rest.
import server/scenarios { CommandResult, run_command, start_command, write_file }
import ./fixtures { mixed_sheet, pepper_contract, pepper_lot, short_contract }

const all_commands: List<Text> = [
  "check contract",
  "settle contract lot",
  "batch contract a.csv",
  "statement contract a.csv K-1",
]

// Starts with the pepper example in the files `contract` and `lot`.
pub fn with_tool(scene: fn()) {
  scenarios.run(
    main,
    autostart: false,
    files: [("contract", pepper_contract), ("lot", pepper_lot)],
    scene,
  )
}

// The same, but with the short contract, and with `text` in `a.csv`.
pub fn with_sheet(text: Str, scene: fn()) {
  with_tool(() => {
    write_file("contract", short_contract())
    write_file("a.csv", text)
    scene()
  })
}

pub fn rejected(lines: [Str]) -> CommandResult {
  CommandResult { exit_code: 1, stderr: lines.join("\n") + "\n" }
}

test "a rate that's a plain number is rejected by every command" with scenarios {
  command = each(all_commands)
  with_sheet(mixed_sheet, () => {
    write_file("lot", "delivered = 12500 kg\nstones = 0.5 g/100g\nmoisture = 13.5%")
    for (result, rate, condition) in [
      ("stones in g/100g", "stones", "stones > 0.2 g/100g"),
      ("moisture in %", "0.5", "moisture > 12%"),
      ("moisture in %", "min((moisture - 12%) / 88%, 3)", "moisture > 12%"),
    ] {
      clause = "deduct a = {rate} of delivered when {condition}"
      write_file("contract", "round to 0.01 kg half_up\nresult {result}\n{clause}")
      expect run_command(command)
        == rejected(["contract:3: the rate is a plain number: is a % missing?"])
    }
  })
}

test "every command rejects a contract with a clause that can never apply" with scenarios {
  conditions = each("moisture > 14% and moisture <= 12%", "moisture > 120%")
  terms = """
    round to 0.01 kg half_up
    result moisture in %
    deduct damp = 1% of delivered when moisture > 12%
    deduct wet = 2% of delivered when {conditions}
    """
  with_sheet(mixed_sheet, () => {
    write_file("contract", terms)
    for command in all_commands {
      expect run_command(command) == rejected([
        "contract:4: the clause can never apply: no value of 'moisture' meets its conditions",
      ])
    }
  })
}

test "a wrong command line or an unreadable file exits with 2" with scenarios {
  with_tool(() => {
    expect run_command("check x")
      == CommandResult { exit_code: 2, stderr: "allowance: \"x\": no such file or folder\n" }
    expect run_command("settle contract").exit_code == 2
    expect run_command("--help").stdout.contains("usage")
  })
}

test "a reader that goes away ends the tool with 141" with scenarios {
  with_tool(() => {
    process = start_command("check contract")
    process.close_output()
    expect process.wait_for_exit(1m) == 141
  })
}

test "a sheet that can't be read exits with 2, and a closed pipe with 141" with scenarios {
  with_sheet(mixed_sheet, () => {
    process = start_command("batch contract a.csv")
    process.close_output()
    expect process.wait_for_exit(1m) == 141

    write_file("latin.csv", concat([mixed_sheet, [0xe9]]))
    expect run_command("batch contract {each("latin.csv", "missing.csv", "")}").exit_code == 2
  })
}
