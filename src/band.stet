// The values of a lab result that meet a clause's conditions, to see whether there are any.
import big { Integer }
import ./contract { Condition }
import ./fraction { Fraction, Rational }
import ./quantity { percent }
import ./soundness { can_be_met, meets, meets_all }

data Edge { at: Fraction, is_included: Bool }

// Every number between two edges, or from `low` up if there's no `high`.
data Band { low: Edge, high: Edge? }

// Returns the first result whose conditions no value could meet together.
pub fn unmeetable_result(conditions: [Condition]) -> Text? {
  claim (result is none)
    == every condition in conditions { can_be_met(condition.result_name, conditions) }
  claim if result is some(name) { not can_be_met(name, conditions) }

  from_zero = Band { low: included_edge(0), high: none }
  var bands = Map<Text, Band>()
  for done, condition in conditions {
    invariant every name: Text {
      bands.has(name) == any earlier in conditions[..done] { earlier.result_name == name }
    }

    invariant every name, band in bands {
      every value: Rational {
        band.has(value) == meets_all(value, name, conditions[..done])
      }
    }

    bands.get_or_insert(condition.result_name, from_zero).narrow(condition)
  }

  for name, band in bands {
    invariant every other, _ in bands { _rest.has(other) or can_be_met(other, conditions) }

    if band.is_empty() { return name }
  }

  none
}

fn included_edge(number: Int) -> Edge {
  Edge { at: Fraction.whole(Integer.from_int(number)), is_included: true }
}

spec fn is_before(a: Rational, b: Rational, or_equal: Bool) -> Bool {
  a.top * b.bottom < b.top * a.bottom or (or_equal and a.top * b.bottom == b.top * a.bottom)
}

spec fn Band.has(self, value: Rational) -> Bool {
  value.bottom > 0
    and is_before(@low.at.value(), value, @low.is_included)
    and if @high is some(high) { is_before(value, high.at.value(), high.is_included) } else { true }
}

fn Band.narrow(edit self, condition: Condition) {
  claim every value: Rational {
    @has(value) == ((old self).has(value) and meets(value, condition))
  }

  // 100% is 1, and no result is above it.
  if condition.threshold.unit == percent { @end_by(included_edge(1)) }
  at = condition.threshold.value()
  match condition.comparison {
    :above => @start_from(Edge { at, is_included: false })
    :at_least => @start_from(Edge { at, is_included: true })
    :below => @end_by(Edge { at, is_included: false })
    :at_most => @end_by(Edge { at, is_included: true })
  }
}

fn Band.start_from(edit self, edge: Edge) {
  claim every value: Rational {
    @has(value) == ((old self).has(value) and is_before(edge.at.value(), value, edge.is_included))
  }

  order = edge.at.compare(@low.at)
  if order > 0 or (order == 0 and not edge.is_included) { @low = edge }
}

fn Band.end_by(edit self, edge: Edge) {
  claim every value: Rational {
    @has(value) == ((old self).has(value) and is_before(value, edge.at.value(), edge.is_included))
  }

  order = if @high is some(high) { edge.at.compare(high.at) } else { -1 }
  if order < 0 or (order == 0 and not edge.is_included) { @high = edge }
}

fn Band.is_empty(self) -> Bool {
  claim result == not any value: Rational { @has(value) }

  // Unless the band is empty, it has this value.
  spec low = @low.at.value()
  spec top = if @high is some(edge) {
    edge.at.value()
  } else {
    Rational { top: low.top + 1, bottom: low.bottom }
  }

  spec middle = Rational { top: low.top + top.top, bottom: low.bottom + top.bottom }
  prove if is_before(low, top, @low.is_included and @high?.is_included != false) { @has(middle) }

  high = @high else return false
  order = @low.at.compare(high.at)
  order > 0 or (order == 0 and not (@low.is_included and high.is_included))
}
