// Which columns of a sheet hold the lots' names, their weights and the contract's lab results.
import unicode
import ./checks { CheckedContract }
import ./names { delivered_name, lot_heading, payable_name }
import ./problem { Problem, Rejected }
import ./rows { Row }

// `results` has the declared results' columns, by name. Any other column is ignored.
pub data Layout { names_at: Int, delivered: Column, results: Map<Text, Column> }
  where not results.has(delivered_name)

pub data Column { at: Int, unit: Text }

// Reports everything that's wrong with the headings.
pub fn read(headings: Row, checked: CheckedContract) -> Layout {
  var messages = List<Text>(), lot_columns = List<Int>(), columns = Map<Text, Column>()
  for at, heading in headings.cells {
    (name, given_unit) = name_and_unit(heading)
    if checked.worked_out.has(name) { messages.push(names.refusal_to_give(name, "the sheet")) }

    if heading == lot_heading {
      lot_columns.push(at)
    } else if columns.has(name) {
      messages.push(duplicate_column(name))
    } else if unit_of(name, checked) is some(unit) {
      // It's added even if its unit is wrong, so that it isn't reported as missing too.
      columns[name] = Column { at, unit }
      if given_unit != unit {
        messages.push("the heading '{heading}' has to be '{with_unit(name, unit)}'")
      }
    }
  }

  if lot_columns.size > 1 { messages.push(duplicate_column(lot_heading)) }
  if lot_columns.is_empty() { messages.push(missing_column(lot_heading)) }
  for name in needed_names(checked) {
    if not columns.has(name) and unit_of(name, checked) is some(unit) {
      messages.push(missing_column(with_unit(name, unit)))
    }
  }

  if not messages.is_empty() {
    fail Rejected { problems: messages.map(message => Problem { line: headings.line, message }) }
  }

  delivered = columns.swap_remove(delivered_name) else panic("a missing column has a message")
  Layout { names_at: lot_columns[0], delivered, results: columns }
}

fn duplicate_column(name: Str) -> Text { "'{name}' has more than one column" }

fn missing_column(heading: Str) -> Text { "there's no column '{heading}'" }

pub fn with_unit(name: Str, unit: Str) -> Text { "{name} ({unit})" }

// Takes a heading such as `moisture (%)` apart.
fn name_and_unit(heading: Str) -> (Str, Str?) {
  (name, some(rest)) = heading.cut('(') else return (heading, none)
  unit = rest.strip_suffix(")") else return (heading, none)
  (unicode.trim(name), unicode.trim(unit))
}

// Returns none unless this is the delivered weight or a declared result.
fn unit_of(name: Str, checked: CheckedContract) -> Text? {
  if name == delivered_name { return checked.contract.rounding.unit }
  :lab_result(unit) =
    checked.contract.definitions[try checked.index.get(name)].meaning else return none
  unit
}

// The delivered weight, and each result that a clause names.
fn needed_names(checked: CheckedContract) -> Set<Text> {
  var needed = Set<Text>()
  needed.add(delivered_name)
  for definition in checked.contract.definitions {
    :deduction(deduction) = definition.meaning else continue
    needed.extend(deduction.rate.result_names())
    for condition in deduction.conditions { needed.add(condition.result_name) }
  }

  needed
}

// Reports each of the lots' rows that's really another row of headings. The lots below it would be
// read by the wrong columns.
pub fn check_none_among(lot_rows: [Row]) {
  message = "this is another row of headings: are two sheets joined?"
  var problems = List<Problem>()
  for row in lot_rows {
    if are_headings(row.cells) { problems.push(Problem { line: row.line, message }) }
  }

  if not problems.is_empty() { fail Rejected { problems } }
}

fn are_headings(cells: [Text]) -> Bool {
  var has_lot = false, has_delivered = false
  for at, cell in cells {
    // A sheet that's joined to another still begins with its own byte order mark.
    heading: Str = if at == 0 { unicode.trim(cell.trim_prefix("\u{feff}")) } else { cell }
    if heading == lot_heading { has_lot = true }
    if name_and_unit(heading).0 == delivered_name { has_delivered = true }
  }

  has_lot and has_delivered
}
