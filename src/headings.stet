// Which columns of a sheet hold the lots' names, their weights and the contract's lab results.
import unicode
import ./checks { CheckedContract }
import ./names { delivered_name, lot_heading, payable_name }
import ./problem { Mistake, Problem, Rejected }
import ./rows { Row }

// `results` has the declared results' columns, by name. Any other column is ignored.
pub data Layout { names_at: Int, delivered: Column, results: Map<Text, Column> }
  where not results.has(delivered_name)

pub data Column { at: Int, unit: Text }

// Reports everything that's wrong with the headings.
pub fn read(headings: Row, checked: CheckedContract) -> Layout {
  var messages = List<Text>(), columns = Map<Text, Column>()
  for at, heading in headings.cells {
    add_column(edit columns, at, heading, checked) catch mistake { messages.push(mistake.message) }
  }

  if headings.cells.count(heading => heading == lot_heading) > 1 {
    messages.push(repeated(lot_heading))
  }

  names_at = headings.cells.find_where(heading => heading == lot_heading)
  if names_at is none { messages.push("there's no column '{lot_heading}'") }
  for name in needed_names(checked) {
    if not columns.has(name) and unit_of(name, checked) is some(unit) {
      messages.push("there's no column '{with_unit(name, unit)}'")
    }
  }

  if messages.is_empty() and names_at is some(at) {
    delivered = columns.swap_remove(delivered_name) else panic("a missing column has a message")
    return Layout { names_at: at, delivered, results: columns }
  }

  fail Rejected { problems: messages.map(message => Problem { line: headings.line, message }) }
}

// Reports each of the lots' rows that's really another row of headings. The lots below it would be
// read by the wrong columns.
pub fn check_not_repeated(lot_rows: [Row]) {
  message = "this is another row of headings: are two sheets joined?"
  var problems = List<Problem>()
  for row in lot_rows {
    if are_headings(row.cells) { problems.push(Problem { line: row.line, message }) }
  }

  if not problems.is_empty() { fail Rejected { problems } }
}

fn are_headings(cells: [Text]) -> Bool {
  var has_lot = false, has_delivered = false
  for at, cell in cells {
    // A sheet that's joined to another still begins with its own byte order mark.
    heading: Str = if at == 0 { unicode.trim(cell.trim_prefix("\u{feff}")) } else { cell }
    if heading == lot_heading { has_lot = true }
    if name_and_unit(heading).0 == delivered_name { has_delivered = true }
  }

  has_lot and has_delivered
}

pub fn with_unit(name: Str, unit: Str) -> Text { "{name} ({unit})" }

// Takes a heading such as `moisture (%)` apart.
fn name_and_unit(heading: Str) -> (Str, Str?) {
  (name, some(rest)) = heading.cut('(') else return (heading, none)
  unit = rest.strip_suffix(")") else return (heading, none)
  (unicode.trim(name), unicode.trim(unit))
}

fn add_column(edit columns: Map<Text, Column>, at: Int, heading: Str, checked: CheckedContract) {
  (name, given_unit) = name_and_unit(heading)
  if names.problem_with_giving(name, checked, "the sheet") is some(problem) {
    fail Mistake { message: problem.message }
  }

  if heading == lot_heading { return }
  unit = unit_of(name, checked) else return
  if columns.has(name) { fail Mistake { message: repeated(name) } }

  // It's added even if its unit is wrong, so that it isn't reported as missing too.
  columns[name] = Column { at, unit }
  if given_unit != unit {
    fail Mistake { message: "the heading '{heading}' has to be '{with_unit(name, unit)}'" }
  }
}

fn repeated(name: Str) -> Text { "'{name}' has more than one column" }

// Returns none unless this is the delivered weight or a declared result.
fn unit_of(name: Str, checked: CheckedContract) -> Text? {
  if name == delivered_name { return checked.contract.rounding.unit }
  :lab_result(unit) =
    checked.contract.definitions[try checked.index.get(name)].meaning else return none
  unit
}

// The delivered weight, and each result that a clause names.
fn needed_names(checked: CheckedContract) -> Set<Text> {
  var needed = Set<Text>()
  needed.add(delivered_name)
  for definition in checked.contract.definitions {
    :deduction(deduction) = definition.meaning else continue
    needed.extend(deduction.rate.result_names())
    for condition in deduction.conditions { needed.add(condition.result_name) }
  }

  needed
}
