// Reads a formula from its text.
part of formula

const max_nesting = 200

spec fn adds_an_operand(before: [Term], after: [Term]) -> Bool {
  count = operand_count(before) else return true
  operand_count(after) == count + 1
}

pub fn read(edit input: Scanner) -> Formula {
  var terms = List<Term>()
  read_sum(edit input, edit terms) catch TooDeep(_) {
    fail Mistake { message: "parentheses are nested more than {max_nesting} deep" }
  }

  Formula { terms }
}

fn read_sum(edit input: Scanner, edit terms: List<Term>) {
  max_depth max_nesting + 1
  claim if succeeds { adds_an_operand(old terms, terms) }

  read_product(edit input, edit terms)
  loop {
    operator: Operator = if input.eat_token("+") {
      :add
    } else if input.eat_token("-") {
      :subtract
    } else {
      return
    }

    read_product(edit input, edit terms)
    terms.push(:apply(operator))
  }
}

fn read_product(edit input: Scanner, edit terms: List<Term>) {
  claim if succeeds { adds_an_operand(old terms, terms) }

  read_operand(edit input, edit terms)
  loop {
    operator: Operator = if input.eat_token("*") {
      :multiply
    } else if input.eat_token("/") {
      :divide
    } else {
      return
    }

    read_operand(edit input, edit terms)
    terms.push(:apply(operator))
  }
}

fn read_operand(edit input: Scanner, edit terms: List<Term>) {
  claim if succeeds { adds_an_operand(old terms, terms) }

  if input.eat_token("(") {
    read_sum(edit input, edit terms)
    syntax.read_symbol(edit input, ")")
  } else if syntax.eat_keyword(edit input, "min") {
    read_call(edit input, edit terms, :least)
  } else if syntax.eat_keyword(edit input, "max") {
    read_call(edit input, edit terms, :greatest)
  } else if syntax.is_at_number(edit input) {
    number = syntax.read_number(edit input)
    terms.push(:number(Quantity {
      number,
      unit: if input.eat_token(percent) { percent } else { "" },
    }))
  } else {
    terms.push(:lab_result(syntax.read_name(edit input, "a number, a lab result or '('")))
  }
}

fn read_call(edit input: Scanner, edit terms: List<Term>, operator: Operator) {
  claim if succeeds { adds_an_operand(old terms, terms) }

  syntax.read_symbol(edit input, "(")
  read_sum(edit input, edit terms)
  syntax.read_symbol(edit input, ",")
  read_sum(edit input, edit terms)
  syntax.read_symbol(edit input, ")")
  terms.push(:apply(operator))
}
