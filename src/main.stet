// The command line. Only this module reads files or prints.
import cli
import io
import system
import ./batch
import ./checks { CheckedContract }
import ./contract
import ./lot { Lot }
import ./problem { Rejected }
import ./settlement
import ./sheet { Entry }
import ./statement
import ./summary

// Works out a spice lot's payable weight from a contract's clauses and the lot's lab results.
data Options { command: Command }

type Command =
  | settle(contract: cli.File, lot: cli.File)   // print a lot's deductions and payable weight
  | check(contract: cli.File)                   // check a contract, without a lot
  | batch(contract: cli.File, sheet: cli.File)  // settle every lot of a comma-separated sheet
  // print the statement for one lot of a sheet
  | statement(contract: cli.File, sheet: cli.File, name: cli.AnyText)

Options is cli.Cli { command as "COMMAND" }

type Failure =
  | rejected(messages: List<Text>)
  | lots_rejected(messages: List<Text>)  // The rest of the sheet has been settled and printed.
  | read_failed(Text)
  | write_failed(Text)

// Nothing else writes to standard output, apart from the help.
claim never uses Stdout except [run, cli.read, cli.report]

fn rejection(file: cli.File, rejected: Rejected) -> Failure {
  :rejected(rejected.problems.map(problem => problem.describe(file.text())))
}

fn read_text(file: cli.File) -> Text {
  io.read_text(file.path()) catch e { fail Failure.read_failed("{e}") }
}

fn load_contract(file: cli.File) -> CheckedContract {
  text = read_text(file)
  checks.check(contract.parse(text)) catch rejected { fail rejection(file, rejected) }
}

fn load_lot(file: cli.File) -> Lot {
  text = read_text(file)
  lot.parse(text) catch rejected { fail rejection(file, rejected) }
}

fn load_sheet(file: cli.File, checked: CheckedContract) -> List<Entry> {
  text = read_text(file)
  sheet.parse(text, checked) catch rejected { fail rejection(file, rejected) }
}

fn settle(contract_file: cli.File, lot_file: cli.File) -> Text {
  // The text is the statement for what was read from these two files.
  claim if succeeds {
    any statement.format(checked, measured, _) returned text {
      text == result
        and (any load_contract(file) returned loaded {
          identical(file, contract_file) and identical(loaded, checked)
        })
        and any load_lot(file) returned loaded {
          identical(file, lot_file) and identical(loaded, measured)
        }
    }
  }

  checked = load_contract(contract_file)
  measured = load_lot(lot_file)
  settled = settlement.settle(checked, measured) catch rejected {
    fail rejection(contract_file, rejected)
  }

  statement.format(checked, measured, settled)
}

// Returns the summary, and the reasons for the lots that it lists as rejected.
fn settle_sheet(contract_file: cli.File, sheet_file: cli.File) -> (Text, List<Text>) {
  // The summary is of all the lots that were read.
  claim if succeeds {
    any load_sheet(_, _) returned loaded {
      any batch.settle(_, entries) returned settled {
        any summary.format(_, listings) returned text {
          identical(entries, loaded) and identical(listings, settled) and text == result.0
        }
      }
    }
  }

  claim if succeeds and result.1.is_empty() { settlement.settle never failed }

  checked = load_contract(contract_file)
  listings = batch.settle(checked, load_sheet(sheet_file, checked))
  messages = batch.problems(listings).map(problem => problem.describe(sheet_file.text()))
  (summary.format(checked, listings), messages)
}

fn settle_named(contract_file: cli.File, sheet_file: cli.File, name: Str) -> Text {
  // The text is the name, and then the statement for the lot that has it, among all that were read.
  claim if succeeds {
    any load_sheet(_, _) returned loaded {
      any batch.settle_named(_, entries, wanted) returned found {
        any statement.format(_, measured, _) returned text {
          identical(entries, loaded)
            and wanted == name
            and identical(measured, found.0)
            and result == "Lot {name}\n\n{text}"
        }
      }
    }
  }

  checked = load_contract(contract_file)
  entries = load_sheet(sheet_file, checked)
  (measured, settled) = batch.settle_named(checked, entries, name) catch rejected {
    fail rejection(sheet_file, rejected)
  }

  "Lot {name}\n\n{statement.format(checked, measured, settled)}"
}

fn run(command: Command) {
  // What `settle` prints is its whole statement and nothing else.
  claim if succeeds and command is :settle(contract_file, lot_file) {
    any settle(terms, measured) returned text {
      identical(terms, contract_file)
        and identical(measured, lot_file)
        and io.printed() == text.bytes
    }
  }

  // So is what `statement` prints, and `batch` prints its whole summary even if it rejects some
  // lots.
  claim if succeeds and command is :statement(_, _, name) {
    any settle_named(_, _, wanted) returned text {
      wanted == name.text() and io.printed() == text.bytes
    }
  }

  claim if command is :batch(_, _) and (succeeds or fails :lots_rejected(_)) {
    any settle_sheet(_, _) returned summarized { io.printed() == summarized.0.bytes }
  }

  // A rejection prints nothing there, and is never hidden.
  claim if fails :rejected(_) { io.printed() == "".bytes }
  claim if succeeds { checks.check returned _ and settlement.settle never failed }

  (output, messages): (Text, List<Text>) = match command {
    :settle(contract_file, lot_file) => (settle(contract_file, lot_file), [])
    :check(contract_file) => {
      _ = load_contract(contract_file)
      ("The contract is valid.\n", [])
    }
    :batch(contract_file, sheet_file) => settle_sheet(contract_file, sheet_file)
    :statement(contract_file, sheet_file, name) =>
      (settle_named(contract_file, sheet_file, name.text()), [])
  }

  io.with_stdout(add => add(output)) catch e {
    fail Failure.write_failed("the output is incomplete: {e.text()}")
  }

  if not messages.is_empty() { fail Failure.lots_rejected(messages) }
}

fn report_reasons(exit_code: u8, messages: [Text]) -> u8 {
  for message in messages { Log.line(system.unquoted_line(message)) }
  exit_code
}

fn report_error(exit_code: u8, message: Str) -> u8 {
  io.report(exit_code, "allowance: {system.unquoted_line(message)}")
}

fn main() -> u8 {
  options = cli.read<Options>("allowance") catch e { return cli.report(e) }
  run(options.command) catch failure {
    return match failure {
      :rejected(messages) => report_reasons(1, messages)
      :lots_rejected(messages) => report_reasons(4, messages)
      :read_failed(message) => report_error(2, message)
      :write_failed(message) => report_error(3, message)
    }
  }

  0
}
