import random
import ./cases
import ./contract
import ./lot

// Makes about half of the spaces no-break ones.
fn pasted(text: Str, edit rng: random.Rng) -> Text {
  var changed = ""
  for c in text.chars {
    changed.push_char(if c == ' ' { cases.pick(edit rng, [c, c, '\u{a0}', '\u{202f}']) } else { c })
  }

  changed
}

test "a contract or a lot is read the same whichever spaces it has" (seed: u64) {
  var rng = random.new(seed)
  case = cases.draw(seed).with_limits(seed)
  (terms, results) = (case.contract_text(), case.lot_text())
  expect contract.parse(pasted(terms, edit rng)) == contract.parse(terms)
  expect lot.parse(pasted(results, edit rng)) == lot.parse(results)
}
