// Decides which tiles get a replica.
import ./money { Price }
import ./panel { Condition, Panel, Position }
import ./rates { Rates }

// A replica that has to be made.
pub data Order { tile: Position, pattern: Text, price: Price }

pub data UnpricedPattern { tile: Position, name: Text }

pub UnpricedPattern is Shown {
  fn text(self) -> Text {
    "tile {@tile} needs the pattern \"{@name}\", which isn't in the rates"
  }
}

pub spec fn needs_replica(condition: Condition) -> Bool {
  condition is :beyond_repair(_, _) | :gap(_)
}

pub spec fn is_marked_for(condition: Condition, pattern: Text) -> Bool {
  condition is :beyond_repair(name, _) | :gap(name) and name == pattern
}

// Whether an order is for the pattern that she marked on its tile, at that pattern's price.
pub spec fn Order.is_as_marked(self, panel: Panel, rates: Rates) -> Bool {
  is_marked_for(panel.at(@tile), @pattern)
    and (rates.patterns.get(@pattern) is some(pattern) and pattern.replica == @price)
}

pub spec fn prices_every_pattern(panel: Panel, rates: Rates) -> Bool {
  every tile: Position, name: Text {
    if is_marked_for(panel.at(tile), name) { rates.patterns.has(name) }
  }
}

// Returns the orders in reading order.
pub fn orders(panel: Panel, rates: Rates) -> List<Order> {
  claim succeeds == prices_every_pattern(panel, rates)
  claim if succeeds {
    every order in result { order.is_as_marked(panel, rates) }
  }

  claim if succeeds {
    every tile: Position {
      result.count(order => order.tile == tile) == if needs_replica(panel.at(tile)) { 1 } else { 0 }
    }
  }

  var wanted = List<Order>()
  damaged = panel.damaged()
  for index, tile in damaged {
    invariant every other: Position {
      is_due = damaged[..index].has(other) and needs_replica(panel.at(other))
      wanted.count(order => order.tile == other) == if is_due { 1 } else { 0 }
    }

    match panel.at(tile) {
      :sound | :repairable(_) => {}
      :beyond_repair(name, _) | :gap(name) => {
        pattern = rates.patterns.get(name) else fail UnpricedPattern { tile, name }
        wanted.push(Order { tile, pattern: name, price: pattern.replica })
      }
    }
  }

  wanted
}
