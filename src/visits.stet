// Adds up one visit to the site, which is the whole of an ordinary job, or one stage of it.
import ./area_quotes { AreaQuote }
import ./ceiling
import ./color_trials { ColorTrial }
import ./minimums { TopUp, TreatmentMinimum, covers_shortfalls, raised_by, total_shortfall }
import ./money { Price }
import ./rates { Rates, follows_order }
import ./vat { Vat }

// What the minimums and VAT add to a visit's work, and what it then comes to.
pub data Bill {
  treatment_minimums: List<TreatmentMinimum>,
  job_minimum: TopUp?,
  vat: Vat,
  total: Price,
}

// The amount before VAT is the sum of the parts that are shown, and each minimum adds just what
// this visit is short of it. The total is that and its VAT. `made_ahead` is in cents.
pub spec fn Bill.adds_up(
  self,
  areas: [AreaQuote],
  trials: [ColorTrial],
  rates: Rates,
  made_ahead: Int,
) -> Bool {
  lines = areas.flat_map(area => area.treatments)
  work = areas.sum(area => area.total.units) + made_ahead + trials.sum(trial => trial.price.units)
  charged = work + total_shortfall(lines, rates)

  (every area in areas { area.adds_up(rates) })
    and covers_shortfalls(@treatment_minimums, lines, rates)
    and @treatment_minimums.sum(it => it.top_up.amount.units) == total_shortfall(lines, rates)
    and @vat.is_added_to(
      work + raised_by(@treatment_minimums, @job_minimum),
      rates.vat_percent,
      @total,
    )
    and @vat.charged_on.units
      == if areas.size == 0 { charged } else { max(charged, rates.site_minimum.units) }
}

// Each minimum says truly what her minimum is, and what was charged toward it.
pub spec fn Bill.explains_minimums(self, areas: [AreaQuote], rates: Rates) -> Bool {
  lines = areas.flat_map(area => area.treatments)
  (every minimum in @treatment_minimums { minimum.shows_its_working(lines, rates) })
    and if @job_minimum is some(top_up) {
      top_up.raises(@vat.charged_on.units - top_up.amount.units, rates.site_minimum)
    } else {
      true
    }
}

// `made_ahead` is the price of the replicas that a stage makes for later ones.
pub fn add_up(
  areas: [AreaQuote],
  trials: [ColorTrial],
  rates: Rates,
  made_ahead: Price = 0,
) -> Bill {
  proved require every area in areas { area.adds_up(rates) }
  claim if succeeds { result.adds_up(areas, trials, rates, made_ahead.units) }
  claim if succeeds { result.explains_minimums(areas, rates) }
  claim if succeeds {
    follows_order(result.treatment_minimums.map(it => it.treatment), rates.treatments.keys())
  }

  spec work =
    areas.sum(area => area.total.units) + made_ahead.units + trials.sum(trial => trial.price.units)
  claim if fails { ceiling.for_visit(work, rates) > Int.max_value() }

  proof area_quotes.treatments_are_within_totals(areas, rates)
  treatment_minimums = minimums.for_treatments(areas.flat_map(area => area.treatments), rates)
  charged = money.total([
    money.total(areas.map(area => area.total)),
    made_ahead,
    money.total(trials.map(trial => trial.price)),
    money.total(treatment_minimums.map(minimum => minimum.top_up.amount)),
  ])

  // A sound panel has no areas and needs no visit, so it has no minimum.
  job_minimum = if areas.is_empty() { none } else { minimums.top_up(charged, rates.site_minimum) }
  tax = vat.on(job_minimum?.minimum else charged, rates.vat_percent)
  Bill { treatment_minimums, job_minimum, vat: tax, total: vat.total(tax) }
}
