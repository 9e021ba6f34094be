// The checks that a contract has to pass whatever the lot.
import ./band
import ./contract { Contract, Deduction, Definition, Meaning, Remainder }
import ./formula
import ./names { delivered_name, payable_name }
import ./problem { Mistake, Problem, Rejected }
import ./quantity { percent }
import ./soundness {
  is_sound, is_sound_at, is_sound_deduction, is_sound_remainder, meaning_above, position_of,
  subtracted_to_make, unit_above,
}

// Only `check` makes one of these, so a contract can't be settled unchecked.
// `index` gives the position of each name's definition, and `worked_out` has the names that a lot
// can't give, with their lines.
pub type CheckedContract {
  pub readonly contract: Contract,
  pub readonly index: Map<Text, Int>,
  pub readonly worked_out: Map<Text, Int?>,
}
  claim is_index_of(@index, @contract.definitions)
  claim is_sound(@contract.definitions)
  claim every name: Text {
    @worked_out.has(name) == names.is_worked_out(name, @contract)
  }

  // No name has two meanings.
  claim every at, definition in @contract.definitions {
    definition.name != delivered_name and @index.get(definition.name) == at
  }

spec fn is_index_of(index: Map<Text, Int>, definitions: [Definition]) -> Bool {
  every name, at in index { 0 <= at < definitions.size and definitions[at].name == name }
}

table Kind   | noun: Str {
  lab_result | "a lab result"
  deduction  | "a deduction"
  weight     | "a weight"
}

fn kind_of(meaning: Meaning) -> Kind {
  match meaning {
    :lab_result(_) => :lab_result
    :deduction(_) => :deduction
    :weight(_) => :weight
  }
}

// The names as they're seen from the definition at index `at`.
type Scope { definitions: [Definition], first_index: read Map<Text, Int>, at: Int }
  claim 0 <= @at < @definitions.size
  claim every name: Text { @first_index.get(name) == position_of(name, @definitions) }

// Reports the first mistake in each definition that has one.
pub fn check(take contract: Contract) -> CheckedContract {
  claim if succeeds { identical(result.contract, contract) }
  claim succeeds == is_sound(contract.definitions)

  var first_index = Map<Text, Int>(), problems = List<Problem>()
  for at, definition in contract.definitions { _ = first_index.get_or_insert(definition.name, at) }
  for at, definition in contract.definitions {
    scope = Scope { definitions: contract.definitions, first_index, at }
    scope.check_definition(definition) catch mistake {
      problems.push(Problem { line: definition.line, message: mistake.message })
    }
  }

  if not problems.is_empty() { fail Rejected { problems } }

  worked_out = names.worked_out_by(contract)
  CheckedContract { contract, index: first_index, worked_out }
}

fn Scope.check_definition(self, definition: Definition) {
  claim succeeds == is_sound_at(definition, @definitions, @at)

  name = definition.name
  if name == delivered_name or name == payable_name {
    fail Mistake { message: "'{name}' is built in, and can't be defined" }
  }

  first = @first_index[name]
  if first != @at {
    fail Mistake { message: "'{name}' is already defined on line {@definitions[first].line}" }
  }

  match definition.meaning {
    :lab_result(_) => {}
    :deduction(deduction) => @check_deduction(deduction)
    :weight(remainder) => @check_remainder(remainder)
  }
}

fn Scope.check_deduction(self, deduction: Deduction) {
  claim succeeds == is_sound_deduction(deduction, @definitions, @at)

  @check_weight("the basis '{deduction.basis}'", deduction.basis)
  var percentages = Set<Text>()
  for name in deduction.rate.result_names() {
    if @unit_of(name) == percent { percentages.add(name) }
  }

  proof formula.scales_agree(
    deduction.rate.terms,
    name => percentages.has(name),
    name => unit_above(name, @definitions, @at) == percent,
  )
  scale = deduction.rate.scale(percentages) else fail Mistake {
    message: "the rate mixes a percentage with a plain number: is a % missing?",
  }

  if scale is :plain {
    fail Mistake { message: "the rate is a plain number: is a % missing?" }
  }

  for condition in deduction.conditions {
    name = condition.result_name
    unit = @unit_of(name)
    if condition.threshold.unit != unit {
      fail Mistake {
        message: "'{name}' is in {unit}, but is compared with {condition.threshold.text()}",
      }
    }
  }

  if band.unmeetable_result(deduction.conditions) is some(name) {
    fail Mistake {
      message: "the clause can never apply: no value of '{name}' meets its conditions",
    }
  }
}

fn Scope.check_remainder(self, remainder: Remainder) {
  claim succeeds == is_sound_remainder(remainder, @definitions, @at)

  @check_weight("'{remainder.start}'", remainder.start)
  var subtracted = Set<Text>()
  for done, name in remainder.less {
    invariant every other: Text {
      remainder.less[..done].count_of(other) == if subtracted.has(other) { 1 } else { 0 }
    }

    _ = @find("'{name}'", name, :deduction)
    if subtracted.has(name) { fail Mistake { message: "'{name}' is subtracted twice" } }
    subtracted.add(name)
  }

  // Goes back through the weights that this one is made from. Their own mistakes are reported on
  // their own lines, and may include a cycle, so this only ever moves up the contract.
  var start: Str = remainder.start, below = @at
  while @first_index.get(start) is some(index) and index < below {
    invariant every name in remainder.less {
      subtracted_to_make(remainder.start, @definitions, @at).has(name)
        == subtracted_to_make(start, @definitions, below).has(name)
    }

    :weight(earlier) = @definitions[index].meaning else return
    if earlier.less.first_where(name => subtracted.has(name)) is some(name) {
      fail Mistake { message: "'{name}' was already subtracted to make '{start}'" }
    }

    start = earlier.start
    below = index
  }
}

fn Scope.check_weight(self, subject: Str, name: Str) {
  if name != delivered_name { _ = @find(subject, name, :weight) }
}

fn Scope.unit_of(self, name: Str) -> Text {
  claim unit_above(name, @definitions, @at) == if succeeds { some(result) } else { none }

  :lab_result(unit) =
    @definitions[@find("'{name}'", name, :lab_result)].meaning else panic("`find` checked the kind")
  unit
}

// Returns the index of the definition of `name`, which has to be above this one and of the wanted
// kind. A message calls it `subject`.
fn Scope.find(self, subject: Str, name: Str, wanted: Kind) -> Int {
  claim succeeds
    == (meaning_above(name, @definitions, @at) is some(meaning) and kind_of(meaning) == wanted)
  claim if succeeds { position_of(name, @definitions) == result }

  index = @first_index.get(name)
    else fail Mistake { message: "{subject} {why_undefined(name, wanted)}" }

  found = @definitions[index]
  kind = kind_of(found.meaning)
  if kind != wanted {
    fail Mistake { message: "{subject} is {kind.noun}, not {wanted.noun}" }
  }

  if index == @at {
    fail Mistake { message: "{subject} is defined in terms of itself" }
  }

  if index > @at {
    fail Mistake { message: "{subject} is defined later, on line {found.line}" }
  }

  index
}

fn why_undefined(name: Str, wanted: Kind) -> Text {
  if name == delivered_name { return "is a weight, not {wanted.noun}" }
  if name == payable_name { return "isn't known until every deduction is made" }
  "isn't defined"
}
