// Prices each work area of a panel.
import ./areas { Area, Method, is_whole_area }
import ./money { Price }
import ./panel { Panel, Position }
import ./rates { Rates }
import ./treatments { Line, is_at_her_rate, times_charged }

pub data AreaQuote {
  method: Method,
  tiles: List<Position>,
  setup: Price,
  treatments: List<Line>,
  total: Price,
}

// A tile is charged once for each treatment that its damage requires, and for no other.
pub spec fn charges_each_step_once(quoted: [AreaQuote], panel: Panel, rates: Rates) -> Bool {
  every tile: Position, treatment: Text {
    quoted.sum(area => times_charged(area.treatments, tile, treatment))
      == if rates.steps.requires(panel.at(tile), treatment) { 1 } else { 0 }
  }
}

// Each damaged tile is in one area, with all its neighbors that are worked on in the same way.
pub spec fn keeps_neighbors_together(quoted: [AreaQuote], panel: Panel) -> Bool {
  (every area in quoted { is_whole_area(panel, area.method, area.tiles) })
    and every tile: Position {
      quoted.sum(area => area.tiles.count_of(tile))
        == if panel.at(tile).needs_work() { 1 } else { 0 }
    }
}

// An area costs one setup and its treatments, at her rates.
pub spec fn AreaQuote.adds_up(self, rates: Rates) -> Bool {
  @setup == (if @method is :lifted { rates.setup.lifted } else { rates.setup.in_place })
    and (every line in @treatments { is_at_her_rate(line, rates) })
    and @total.units == @setup.units + @treatments.sum(line => line.amount.units)
}

pub fn price_all(panel: Panel, rates: Rates) -> List<AreaQuote> {
  require rates.unpriced_step() is none
  claim if succeeds { charges_each_step_once(result, panel, rates) }
  claim if succeeds { keeps_neighbors_together(result, panel) }
  claim if succeeds {
    every area in result { area.adds_up(rates) }
  }

  found = areas.find(panel)
  var quoted = List<AreaQuote>()
  for index, area in found {
    invariant every done in quoted { is_whole_area(panel, done.method, done.tiles) }
    invariant every done in quoted { done.adds_up(rates) }
    invariant every tile: Position {
      quoted.sum(done => done.tiles.count_of(tile))
        == found[..index].sum(done => done.tiles.count_of(tile))
    }

    invariant every tile: Position, name: Text {
      is_due = rates.treatments.has(name) and rates.steps.requires(panel.at(tile), name)
      quoted.sum(done => times_charged(done.treatments, tile, name))
        == if is_due { quoted.sum(done => done.tiles.count_of(tile)) } else { 0 }
    }

    quoted.push(price_one(panel, rates, area))
  }

  quoted
}

fn price_one(panel: Panel, rates: Rates, area: Area) -> AreaQuote {
  claim if succeeds { result.method == area.method and result.tiles == area.tiles }
  claim if succeeds {
    result.treatments == treatments.lines_for(panel, rates, area.tiles)
  }

  claim if succeeds { result.adds_up(rates) }

  setup = match area.method {
    :lifted => rates.setup.lifted
    :in_place => rates.setup.in_place
  }

  lines = treatments.lines_for(panel, rates, area.tiles)
  total = money.total([setup, money.total(lines.map(line => line.amount))])
  AreaQuote { method: area.method, tiles: area.tiles, setup, treatments: lines, total }
}
