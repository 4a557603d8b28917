// Prices the restoration of a panel. This is the library's entry point.
import ./area_quotes {
  AreaQuote, charges_each_step_once, keeps_neighbors_together, replicas_charged,
}
import ./color_trials { ColorTrial, has_one_for_each_pattern }
import ./kiln { Load, places_for }
import ./money { Price }
import ./panel { Panel, Position }
import ./rates { Rates }
import ./replicas { needs_replica }

pub data Quote {
  areas: List<AreaQuote>,
  kiln_loads: List<Load>,  // The areas pay for these, through their replicas.
  color_trials: List<ColorTrial>,
  total: Price,
}

pub data UnpricedStep { name: Text }

pub UnpricedStep is Shown {
  fn text(self) -> Text { "the step \"{@name}\" isn't among the treatments" }
}

// A gap, or a tile that she marked beyond repair, is charged for one replica of its pattern. No
// other tile is.
spec fn Quote.replaces_only_as_marked(self, panel: Panel, rates: Rates) -> Bool {
  (every tile: Position {
    replicas_charged(@areas, tile) == if needs_replica(panel.at(tile)) { 1 } else { 0 }
  })
    and every area in @areas {
      every replica in area.replicas {
        area.tiles.has(replica.tile) and replica.order().is_as_marked(panel, rates)
      }
    }
}

// The replicas that the areas pay for are the ones in the kiln, and they pay for every load.
spec fn Quote.fires_every_replica(self, rates: Rates) -> Bool {
  (every tile: Position {
    places_for(@kiln_loads, tile) == replicas_charged(@areas, tile)
  })
    and (every area in @areas {
      every replica in area.replicas {
        any load in @kiln_loads { load.replicas.has(replica) }
      }
    })
    and (every index, load in @kiln_loads { load.is_paid_and_fits(index + 1, rates.kiln) })
    and every index in 0..@kiln_loads.size - 1 {
      @kiln_loads[index].replicas.size == rates.kiln.capacity
    }
}

pub fn price(panel: Panel, rates: Rates) -> Quote {
  claim if succeeds { charges_each_step_once(result.areas, panel, rates) }
  claim if succeeds { keeps_neighbors_together(result.areas, panel) }
  claim if succeeds { result.replaces_only_as_marked(panel, rates) }
  claim if succeeds { result.fires_every_replica(rates) }
  claim if succeeds { has_one_for_each_pattern(result.color_trials, panel, rates) }
  claim if succeeds {
    every area in result.areas { area.adds_up(rates) }
  }

  claim if succeeds {
    result.total.units
      == result.areas.sum(area => area.total.units)
        + result.color_trials.sum(trial => trial.price.units)
  }

  if rates.unpriced_step() is some(name) { fail UnpricedStep { name } }

  orders = replicas.orders(panel, rates)
  kiln_loads = kiln.plan(orders, rates.kiln)
  areas = area_quotes.price_all(panel, rates, kiln.by_tile(kiln_loads))
  trials = color_trials.for_orders(orders, rates)
  total = money.total([
    money.total(areas.map(area => area.total)),
    money.total(trials.map(trial => trial.price)),
  ])

  Quote { areas, kiln_loads, color_trials: trials, total }
}
