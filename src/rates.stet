// The restorer's treatments and rates. src/rates_file.stet reads them from JSON.
import json { Json }
import ./money { Price }
import ./panel { Condition, Defects }
import ./steps { Steps }
import ./vat { Percent }

pub data Rates {
  treatments: Map<Text, Treatment>,  // A quote lists them in this order.
  steps: Steps,
  setup: Setup,
  patterns: Map<Text, Pattern>,
  kiln: Kiln,
  site_minimum: Price = 0,   // The least that a job costs, or each of its stages.
  vat_percent: Percent = 0,  // Every price and minimum above is before VAT.
}

pub data Treatment {
  per_tile: Price,
  site_minimum: Price = 0,  // The least that it costs in a job or a stage, if it's used there.
}

// What it costs to begin work on one area.
pub data Setup { lifted: Price, in_place: Price }

// `replica` pays for making and painting one tile, but not for firing it.
pub data Pattern { replica: Price, color_trial: Price }

pub type Capacity = Int where it >= 1, "has to be at least 1"
pub data Kiln { capacity: Capacity, per_load: Price }

pub Rates is Json

// Whether these names are some of the keys, in the same order.
pub spec fn follows_order(names: [Text], keys: [Text]) -> Bool {
  names == keys.filter(key => names.has(key))
}

pub spec fn Rates.prices_every_step(self) -> Bool {
  every condition: Condition, name: Text {
    if @steps.requires(condition, name) { @treatments.has(name) }
  }
}

// Returns a step that isn't among the treatments, and so couldn't be charged for.
pub fn Rates.unpriced_step(self) -> Text? {
  claim if result is some(name) { not @treatments.has(name) }
  claim (result is none) == @prices_every_step()

  // Each list is required by some tile.
  prove every name in @steps.gap { @steps.requires(:gap(""), name) }
  prove every name in @steps.beyond_repair { @steps.requires(:beyond_repair("", false), name) }
  spec worst =
    Condition.repairable(Defects { is_cracked: true, has_lost_glaze: true, is_loose: true })
  prove every name in @steps.crack + @steps.lost_glaze + @steps.loose {
    @steps.requires(worst, name)
  }

  Steps { crack, lost_glaze, loose, beyond_repair, gap } = @steps
  (crack + lost_glaze + loose + beyond_repair + gap).first_where(name => not @treatments.has(name))
}
