// Tops up work that's too small to reach the restorer's site minimums.
import ./ceiling
import ./money { Price }
import ./rates { Rates, follows_order }
import ./treatments { Line }

// What has to be added to a charge so that it reaches its minimum.
pub data TopUp { minimum: Price, charged: Price, amount: Price }

pub data TreatmentMinimum { treatment: Text, top_up: TopUp }

// Returns none if the charge is enough already.
pub fn top_up(charged: Price, minimum: Price) -> TopUp? {
  if charged < minimum { TopUp { minimum, charged, amount: minimum - charged } } else { none }
}

// What the minimum adds to a treatment, given the lines of a visit's areas. One that isn't used
// has none.
spec fn shortfall(lines: [Line], rates: Rates, name: Text) -> Int {
  treatment = rates.treatments.get(name) else return 0
  used = lines.filter(line => line.treatment == name)
  if used.size == 0 { return 0 }
  max(treatment.site_minimum.units - used.sum(line => line.amount.units), 0)
}

pub spec fn total_shortfall(lines: [Line], rates: Rates) -> Int {
  rates.treatments.entry_list().sum(entry => shortfall(lines, rates, entry.key))
}

// What both kinds of minimum add to a visit, in cents.
pub spec fn raised_by(treatment_minimums: [TreatmentMinimum], job_minimum: TopUp?) -> Int {
  treatment_minimums.sum(minimum => minimum.top_up.amount.units)
    + if job_minimum is some(top_up) { top_up.amount.units } else { 0 }
}

// Each treatment is topped up by just what it falls short.
pub spec fn covers_shortfalls(minimums: [TreatmentMinimum], lines: [Line], rates: Rates) -> Bool {
  every name: Text {
    minimums.sum(it => if it.treatment == name { it.top_up.amount.units } else { 0 })
      == shortfall(lines, rates, name)
  }
}

// A top-up shows her minimum and what was charged, and is the difference between them.
pub spec fn TopUp.raises(self, charged: Int, minimum: Price) -> Bool {
  @minimum == minimum
    and @charged.units == charged
    and @amount > 0
    and @amount.units == minimum.units - charged
}

pub spec fn TreatmentMinimum.shows_its_working(self, lines: [Line], rates: Rates) -> Bool {
  used = lines.filter(line => line.treatment == @treatment)
  rates.treatments.get(@treatment) is some(treatment)
    and @top_up.raises(used.sum(line => line.amount.units), treatment.site_minimum)
}

pub fn for_treatments(lines: [Line], rates: Rates) -> List<TreatmentMinimum> {
  claim if succeeds { covers_shortfalls(result, lines, rates) }
  claim if succeeds {
    result.sum(it => it.top_up.amount.units) == total_shortfall(lines, rates)
  }

  claim if succeeds {
    result.sum(it => it.top_up.amount.units) <= ceiling.for_minimums(rates)
  }

  claim if succeeds {
    every minimum in result { minimum.shows_its_working(lines, rates) }
  }

  claim if succeeds {
    follows_order(result.map(it => it.treatment), rates.treatments.keys())
  }

  claim if fails { lines.sum(line => line.amount.units) > Int.max_value() }

  var minimums = List<TreatmentMinimum>()
  for name, treatment in rates.treatments {
    invariant minimums.map(it => it.treatment)
        + _rest.keys().filter(key => shortfall(lines, rates, key) > 0)
      == rates.treatments.keys().filter(key => shortfall(lines, rates, key) > 0)
    invariant minimums.sum(it => it.top_up.amount.units)
        + _rest.entry_list().sum(entry => shortfall(lines, rates, entry.key))
      == total_shortfall(lines, rates)
    invariant every other: Text {
      minimums.sum(it => if it.treatment == other { it.top_up.amount.units } else { 0 })
        == if _rest.has(other) { 0 } else { shortfall(lines, rates, other) }
    }

    used = lines.filter(line => line.treatment == name)
    if used.is_empty() { continue }
    charged = money.total(used.map(line => line.amount))
    prove shortfall(lines, rates, name) == max(treatment.site_minimum.units - charged.units, 0)
    if top_up(charged, treatment.site_minimum) is some(needed) {
      minimums.push(TreatmentMinimum { treatment: name, top_up: needed })
    }
  }

  minimums
}
