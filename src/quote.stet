// Prices the restoration of a panel. This is the library's entry point.
import ./area_quotes { AreaQuote, charges_each_step_once, keeps_neighbors_together }
import ./money { Price }
import ./panel { Panel }
import ./rates { Rates }

pub data Quote { areas: List<AreaQuote>, total: Price }

pub data UnpricedStep { name: Text }

pub UnpricedStep is Shown {
  fn text(self) -> Text { "the step \"{@name}\" isn't among the treatments" }
}

pub fn price(panel: Panel, rates: Rates) -> Quote {
  claim if succeeds { charges_each_step_once(result.areas, panel, rates) }
  claim if succeeds { keeps_neighbors_together(result.areas, panel) }
  claim if succeeds {
    every area in result.areas { area.adds_up(rates) }
  }

  claim if succeeds {
    result.total.units == result.areas.sum(area => area.total.units)
  }

  if rates.unpriced_step() is some(name) { fail UnpricedStep { name } }

  areas = area_quotes.price_all(panel, rates)
  Quote { areas, total: money.total(areas.map(area => area.total)) }
}
