// The most that a job could cost, in cents. Claims use it to say when a quote can't be too large.
import ./panel { Panel }
import ./rates { Rates }
import ./vat

// The cost if each tile had every setup, treatment and replica, and a kiln load to itself, and the
// job had every color trial.
pub spec fn for_job(panel: Panel, rates: Rates) -> Int {
  for_visit(panel.tile_count() * for_tile(rates) + for_trials(rates), rates)
}

// The cost of this much work with every treatment's minimum, the job's minimum and VAT on top.
pub spec fn for_visit(work: Int, rates: Rates) -> Int {
  before_vat = max(work + for_minimums(rates), rates.site_minimum.units)
  before_vat + vat.due(before_vat, rates.vat_percent)
}

pub spec fn for_tile(rates: Rates) -> Int {
  claim result >= 0

  rates.setup.lifted.units + rates.setup.in_place.units + for_treatments(rates) + for_replica(rates)
}

pub spec fn for_treatments(rates: Rates) -> Int {
  claim result >= 0

  rates.treatments.entry_list().sum(entry => entry.value.per_tile.units)
}

pub spec fn for_replica(rates: Rates) -> Int {
  claim result >= 0

  rates.patterns.entry_list().sum(entry => entry.value.replica.units) + rates.kiln.per_load.units
}

pub spec fn for_trials(rates: Rates) -> Int {
  claim result >= 0

  rates.patterns.entry_list().sum(entry => entry.value.color_trial.units)
}

pub spec fn for_minimums(rates: Rates) -> Int {
  claim result >= 0

  rates.treatments.entry_list().sum(entry => entry.value.site_minimum.units)
}
