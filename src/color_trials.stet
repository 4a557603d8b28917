// Charges for matching a pattern's colors, which is done once however many replicas it has.
import ./ceiling
import ./money { Price }
import ./panel { Panel, Position }
import ./rates { Rates, follows_order }
import ./replicas { Order }

pub data ColorTrial { pattern: Text, price: Price }

// There's one trial, at her price, for each pattern that has a replica, and none for any other.
pub spec fn has_one_for_each_pattern(trials: [ColorTrial], panel: Panel, rates: Rates) -> Bool {
  trials.all_distinct(trial => trial.pattern)
    and (every trial in trials {
      rates.patterns.get(trial.pattern) is some(pattern) and trial.price == pattern.color_trial
    })
    and every name: Text {
      (any trial in trials { trial.pattern == name })
        == any tile: Position { replicas.is_marked_for(panel.at(tile), name) }
    }
}

// Returns the trials in the order of the patterns in the rates.
pub fn for_orders(orders: [Order], rates: Rates) -> List<ColorTrial> {
  claim result.all_distinct(trial => trial.pattern)
  claim every trial in result {
    rates.patterns.get(trial.pattern) is some(pattern) and trial.price == pattern.color_trial
  }

  claim every name: Text {
    (any trial in result { trial.pattern == name })
      == (rates.patterns.has(name) and any order in orders { order.pattern == name })
  }

  claim follows_order(result.map(trial => trial.pattern), rates.patterns.keys())
  claim result.sum(trial => trial.price.units) <= ceiling.for_trials(rates)

  ordered = Set.of(orders.map(order => order.pattern))
  var trials = List<ColorTrial>()
  for name, pattern in rates.patterns {
    invariant trials.map(trial => trial.pattern) + _rest.keys().filter(key => ordered.has(key))
      == rates.patterns.keys().filter(key => ordered.has(key))
    invariant every other: Text {
      (any trial in trials { trial.pattern == other })
        == (rates.patterns.has(other) and not _rest.has(other) and ordered.has(other))
    }

    if ordered.has(name) {
      trials.push(ColorTrial { pattern: name, price: pattern.color_trial })
    }
  }

  trials
}

// The patterns that are ordered are the ones that she marked.
pub proof fn orders_cover_patterns(orders: [Order], panel: Panel, rates: Rates) {
  require every order in orders { order.is_as_marked(panel, rates) }
  require every tile: Position {
    if replicas.needs_replica(panel.at(tile)) { orders.count(order => order.tile == tile) > 0 }
  }

  claim every name: Text {
    (rates.patterns.has(name) and any order in orders { order.pattern == name })
      == any tile: Position { replicas.is_marked_for(panel.at(tile), name) }
  }
}
