// Prices the restoration of a whole panel at once, which is the ordinary quote.
import ./area_quotes {
  AreaQuote, are_in_reading_order, charges_each_step_once, keeps_neighbors_together,
  replicas_charged,
}
import ./ceiling
import ./color_trials { ColorTrial, has_one_for_each_pattern }
import ./kiln { Load, fires_patterns_together, places_for, wastes_no_firing }
import ./minimums { TopUp, TreatmentMinimum }
import ./money { Price, TooLarge }
import ./panel { Panel, Position }
import ./rates { Rates, follows_order }
import ./replicas { needs_replica, prices_every_pattern }
import ./vat { Vat }
import ./visits { Bill }

pub data Quote {
  areas: List<AreaQuote>,
  kiln_loads: List<Load>,  // The areas pay for these, through their replicas.
  color_trials: List<ColorTrial>,
  treatment_minimums: List<TreatmentMinimum>,
  job_minimum: TopUp?,
  vat: Vat,
  total: Price,  // This includes the VAT.
}

pub data UnpricedStep { name: Text }

pub UnpricedStep is Shown {
  fn text(self) -> Text { "the step \"{@name}\" isn't among the treatments" }
}

// A gap, or a tile that she marked beyond repair, is charged for one replica of its pattern. No
// other tile is.
spec fn Quote.replaces_only_as_marked(self, panel: Panel, rates: Rates) -> Bool {
  (every tile: Position {
    replicas_charged(@areas, tile) == if needs_replica(panel.at(tile)) { 1 } else { 0 }
  })
    and every area in @areas {
      every replica in area.replicas {
        area.tiles.has(replica.tile) and replica.order().is_as_marked(panel, rates)
      }
    }
}

// The replicas that the areas pay for are the ones in the kiln, and they pay for every load.
spec fn Quote.fires_every_replica(self, rates: Rates) -> Bool {
  (every tile: Position {
    places_for(@kiln_loads, tile) == replicas_charged(@areas, tile)
  })
    and (every area in @areas {
      every replica in area.replicas {
        any load in @kiln_loads { load.replicas.has(replica) }
      }
    })
    and (every index, load in @kiln_loads { load.is_paid_and_fits(index + 1, rates.kiln) })
}

internal spec fn Quote.bill(self) -> Bill {
  Bill {
    treatment_minimums: @treatment_minimums,
    job_minimum: @job_minimum,
    vat: @vat,
    total: @total,
  }
}

// The whole job is one visit, so nothing is made ahead.
internal spec fn Quote.adds_up(self, rates: Rates) -> Bool {
  @bill().adds_up(@areas, @color_trials, rates, made_ahead: 0)
}

// Color trials and treatments' minimums are in the order of the rates.
spec fn Quote.is_in_her_order(self, rates: Rates) -> Bool {
  follows_order(@color_trials.map(trial => trial.pattern), rates.patterns.keys())
    and follows_order(@treatment_minimums.map(it => it.treatment), rates.treatments.keys())
}

pub fn price(panel: Panel, rates: Rates) -> Quote {
  // A job is refused if a step or a pattern has no price. Any other gets a quote, unless its rates
  // are so high that it might not be possible to add up.
  spec is_priced = rates.prices_every_step() and prices_every_pattern(panel, rates)
  claim is_priced == (succeeds or fails TooLarge)
  claim if is_priced and ceiling.for_job(panel, rates) <= Int.max_value() { succeeds }
  claim never panics

  claim if succeeds { charges_each_step_once(result.areas, panel, rates) }
  claim if succeeds { keeps_neighbors_together(result.areas, panel) }
  claim if succeeds { result.replaces_only_as_marked(panel, rates) }
  claim if succeeds { result.fires_every_replica(rates) }
  claim if succeeds { fires_patterns_together(result.kiln_loads, rates.kiln) }
  claim if succeeds { wastes_no_firing(result.kiln_loads, rates.kiln) }
  claim if succeeds { has_one_for_each_pattern(result.color_trials, panel, rates) }
  claim if succeeds { result.adds_up(rates) }
  claim if succeeds {
    every area in result.areas { area.has_own_treatments(rates) }
  }

  claim if succeeds { are_in_reading_order(result.areas) }
  claim if succeeds {
    every load in result.kiln_loads { load.is_shared_evenly() }
  }

  claim if succeeds { result.is_in_her_order(rates) }
  claim if succeeds { result.bill().explains_minimums(result.areas, rates) }

  // These say enough to show that one stage with every area costs the same.
  claim if succeeds {
    kiln.plan(replicas.orders(panel, rates), rates.kiln) returns _
      and kiln.by_tile(result.kiln_loads) returns _
  }

  claim if succeeds {
    result.kiln_loads == kiln.plan(replicas.orders(panel, rates), rates.kiln)
  }

  claim if succeeds {
    every area in result.areas { area.has_its_share_of(kiln.by_tile(result.kiln_loads)) }
  }

  if rates.unpriced_step() is some(name) { fail UnpricedStep { name } }

  orders = replicas.orders(panel, rates)
  kiln_loads = kiln.plan(orders, rates.kiln)
  areas = area_quotes.price_all(panel, rates, kiln.by_tile(kiln_loads))

  // An area's replica comes from a load, and so from an order.
  prove every area in areas {
    every replica in area.replicas { orders.has(replica.order()) }
  }

  proof color_trials.orders_cover_patterns(orders, panel, rates)
  trials = color_trials.for_orders(orders, rates)
  bill = visits.add_up(areas, trials, rates)
  Quote {
    areas,
    kiln_loads,
    color_trials: trials,
    treatment_minimums: bill.treatment_minimums,
    job_minimum: bill.job_minimum,
    vat: bill.vat,
    total: bill.total,
  }
}

// The quote is the same as it would be without VAT, apart from the VAT and the total.
pub proof fn vat_changes_no_charge(panel: Panel, rates: Rates) {
  claim if price(panel, rates) returns priced
      and price(panel, Rates { ..rates, vat_percent: 0 }) returns without {
    Quote { ..priced, vat: without.vat, total: without.total } == without
      and priced.vat.charged_on == without.total
  }
}
