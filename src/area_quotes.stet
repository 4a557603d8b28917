// Prices each work area of a panel.
import ./areas { Area, Method, is_valid_area, starts_at_first, takes_in_neighbors }
import ./ceiling
import ./kiln { Replica, made_and_fired }
import ./money { Price }
import ./panel { Panel, Position }
import ./rates { Rates, follows_order }
import ./treatments { Line, is_at_her_rate, times_charged }

pub data AreaQuote {
  method: Method,
  tiles: List<Position>,
  setup: Price,
  treatments: List<Line>,
  replicas: List<Replica>,
  total: Price,
}

// A tile is charged once for each treatment that its damage requires, and for no other.
pub spec fn charges_each_step_once(quoted: [AreaQuote], panel: Panel, rates: Rates) -> Bool {
  every tile: Position, treatment: Text {
    quoted.sum(area => times_charged(area.treatments, tile, treatment))
      == if rates.steps.requires(panel.at(tile), treatment) { 1 } else { 0 }
  }
}

// Each damaged tile is in one area, with all its neighbors that are worked on in the same way.
pub spec fn keeps_neighbors_together(quoted: [AreaQuote], panel: Panel) -> Bool {
  (every area in quoted { is_valid_area(panel, area.method, area.tiles) })
    and (every area in quoted {
      every other in quoted {
        if area.method == other.method { takes_in_neighbors(area.tiles, other.tiles) }
      }
    })
    and every tile: Position {
      quoted.sum(area => area.tiles.count_of(tile))
        == if panel.at(tile).needs_work() { 1 } else { 0 }
    }
}

// Areas are numbered in the reading order of their first tiles.
pub spec fn are_in_reading_order(quoted: [AreaQuote]) -> Bool {
  (every area in quoted { area.tiles.size > 0 and starts_at_first(area.tiles) })
    and every j in 0..quoted.size {
      every i in 0..j { quoted[i].tiles[0].comes_before(quoted[j].tiles[0]) }
    }
}

pub spec fn replicas_charged(quoted: [AreaQuote], tile: Position) -> Int {
  quoted.sum(area => area.replicas.count(replica => replica.tile == tile))
}

// An area's setup, its treatments and its replicas with their firing, in cents.
internal spec fn AreaQuote.sum_of_parts(self) -> Int {
  @setup.units + @treatments.sum(line => line.amount.units) + made_and_fired(@replicas)
}

// An area's setup and treatments are at her rates, and its total is the sum of its parts.
pub spec fn AreaQuote.adds_up(self, rates: Rates) -> Bool {
  @setup == (if @method is :lifted { rates.setup.lifted } else { rates.setup.in_place })
    and (every line in @treatments { is_at_her_rate(line, rates) })
    and @total.units == @sum_of_parts()
}

// An area pays only for its own tiles, and lists its treatments in the order of the rates.
pub spec fn AreaQuote.has_own_treatments(self, rates: Rates) -> Bool {
  follows_order(@treatments.map(line => line.treatment), rates.treatments.keys())
    and every line in @treatments {
      line.tiles.size > 0 and every tile in line.tiles { @tiles.has(tile) }
    }
}

pub spec fn AreaQuote.has_own_replicas(self, replicas: Map<Position, Replica>) -> Bool {
  every replica in @replicas {
    @tiles.has(replica.tile) and replicas.get(replica.tile) == replica
  }
}

// Whether an area has just those of these replicas that are for its tiles, in the tiles' order.
pub spec fn AreaQuote.has_its_share_of(self, replicas: Map<Position, Replica>) -> Bool {
  @replicas == @tiles.filter_map(tile => replicas.get(tile))
}

// Whether two quotes are for the same tiles, setup and treatments, whatever their replicas.
pub spec fn AreaQuote.has_work_of(self, other: AreaQuote) -> Bool {
  @method == other.method
    and @tiles == other.tiles
    and @setup == other.setup
    and @treatments == other.treatments
}

// Whether each of the areas' tiles is in just one of them, once, and `numbers` says which.
pub spec fn are_numbered_by(quoted: [AreaQuote], numbers: Map<Position, Int>) -> Bool {
  (every _, number in numbers { 1 <= number <= quoted.size }) and every index, area in quoted {
    every tile: Position {
      area.tiles.count_of(tile) == if numbers.get(tile) == index + 1 { 1 } else { 0 }
    }
  }
}

pub spec fn are_within_ceiling(replicas: Map<Position, Replica>, rates: Rates) -> Bool {
  every _, replica in replicas {
    replica.price.units + replica.firing.units <= ceiling.for_replica(rates)
  }
}

pub fn price_all(panel: Panel, rates: Rates, replicas: Map<Position, Replica>) -> List<AreaQuote> {
  proved require rates.prices_every_step(), are_within_ceiling(replicas, rates)
  proved require every tile, replica in replicas {
    replica.tile == tile and panel.at(tile).needs_work()
  }

  claim if succeeds { charges_each_step_once(result, panel, rates) }
  claim if succeeds { keeps_neighbors_together(result, panel) }
  claim if succeeds { are_in_reading_order(result) }
  claim if succeeds {
    every area in result { area.has_own_treatments(rates) }
  }

  claim if succeeds {
    every area in result { area.adds_up(rates) and area.has_own_replicas(replicas) }
  }

  claim if succeeds {
    every area in result { area.has_its_share_of(replicas) }
  }

  claim if succeeds {
    every tile: Position {
      replicas_charged(result, tile) == if replicas.has(tile) { 1 } else { 0 }
    }
  }

  spec most = panel.tile_count() * ceiling.for_tile(rates)
  claim if succeeds { result.sum(area => area.total.units) <= most } else { most > Int.max_value() }

  found = areas.find(panel)
  var quoted = List<AreaQuote>()
  for index, area in found {
    invariant quoted.size == index and every at, done in quoted { done.tiles == found[at].tiles }
    invariant quoted.sum(done => done.total.units)
      <= found[..index].sum(done => done.tiles.size) * ceiling.for_tile(rates)
    invariant every tile: Position {
      replicas_charged(quoted, tile)
        == if replicas.has(tile) { quoted.sum(done => done.tiles.count_of(tile)) } else { 0 }
    }

    invariant every tile: Position {
      quoted.sum(done => done.tiles.count_of(tile))
        == found[..index].sum(done => done.tiles.count_of(tile))
    }

    invariant every tile: Position, name: Text {
      is_due = rates.treatments.has(name) and rates.steps.requires(panel.at(tile), name)
      quoted.sum(done => times_charged(done.treatments, tile, name))
        == if is_due { quoted.sum(done => done.tiles.count_of(tile)) } else { 0 }
    }

    quoted.push(price_one(panel, rates, replicas, area))
  }

  quoted
}

fn price_one(
  panel: Panel,
  rates: Rates,
  replicas: Map<Position, Replica>,
  area: Area,
) -> AreaQuote {
  proved require every tile, replica in replicas { replica.tile == tile }
  proved require area.tiles.size > 0, are_within_ceiling(replicas, rates)
  claim if succeeds { result.method == area.method and result.tiles == area.tiles }
  claim if succeeds {
    result.treatments == treatments.lines_for(panel, rates, area.tiles)
  }

  claim if succeeds {
    result.has_own_treatments(rates) and result.has_its_share_of(replicas)
  }

  claim if succeeds { result.adds_up(rates) and result.has_own_replicas(replicas) }
  claim if succeeds {
    every tile: Position {
      result.replicas.count(replica => replica.tile == tile)
        == if replicas.has(tile) { area.tiles.count_of(tile) } else { 0 }
    }
  }

  spec most = area.tiles.size * ceiling.for_tile(rates)
  claim if succeeds { result.total.units <= most } else { most > Int.max_value() }

  setup = match area.method {
    :lifted => rates.setup.lifted
    :in_place => rates.setup.in_place
  }

  lines = treatments.lines_for(panel, rates, area.tiles)
  own_replicas = replicas_among(area.tiles, replicas)
  proof sum_bounds(
    own_replicas,
    it => it.price.units + it.firing.units,
    0,
    ceiling.for_replica(rates),
  )
  prove made_and_fired(own_replicas) <= area.tiles.size * ceiling.for_replica(rates)
  total = total_of(setup, lines, own_replicas)
  AreaQuote {
    method: area.method,
    tiles: area.tiles,
    setup,
    treatments: lines,
    replicas: own_replicas,
    total,
  }
}

// The same setup and treatments, with only those of these replicas that are for its tiles.
internal fn AreaQuote.with_replicas(self, replicas: Map<Position, Replica>) -> AreaQuote {
  proved require every tile, replica in replicas { replica.tile == tile }
  claim if succeeds {
    result.has_work_of(self) and result.has_own_replicas(replicas)
  }

  claim if succeeds { result.has_its_share_of(replicas) }
  claim if succeeds { result.total.units == result.sum_of_parts() }
  claim if succeeds {
    every tile: Position {
      result.replicas.count(replica => replica.tile == tile)
        == if replicas.has(tile) { @tiles.count_of(tile) } else { 0 }
    }
  }

  own_replicas = replicas_among(@tiles, replicas)
  AreaQuote { ..self, total: total_of(@setup, @treatments, own_replicas), replicas: own_replicas }
}

fn total_of(setup: Price, lines: [Line], replicas: [Replica]) -> Price {
  money.total([
    setup,
    money.total(lines.map(line => line.amount)),
    money.total(replicas.map(replica => replica.price)),
    money.total(replicas.map(replica => replica.firing)),
  ])
}

// Gives the number of each tile's area.
pub fn numbers_by_tile(quoted: [AreaQuote]) -> Map<Position, Int> {
  claim if every tile: Position { quoted.sum(area => area.tiles.count_of(tile)) <= 1 } {
    are_numbered_by(quoted, result)
  }

  claim every tile: Position {
    result.has(tile) == (quoted.sum(area => area.tiles.count_of(tile)) > 0)
  }

  var numbers = Map<Position, Int>()
  for index, area in quoted {
    for tile in area.tiles { numbers[tile] = index + 1 }
  }

  numbers
}

fn replicas_among(tiles: [Position], replicas: Map<Position, Replica>) -> List<Replica> {
  proved require every tile, replica in replicas { replica.tile == tile }
  claim result.size <= tiles.size
  claim result == tiles.filter_map(tile => replicas.get(tile))
  claim every replica in result {
    tiles.has(replica.tile) and replicas.get(replica.tile) == replica
  }

  claim every tile: Position {
    result.count(replica => replica.tile == tile)
      == if replicas.has(tile) { tiles.count_of(tile) } else { 0 }
  }

  var found = List<Replica>()
  for tile in tiles {
    if replicas.get(tile) is some(replica) { found.push(replica) }
  }

  found
}

pub proof fn treatments_are_within_totals(quoted: [AreaQuote], rates: Rates) {
  require every area in quoted { area.adds_up(rates) }
  claim quoted.flat_map(area => area.treatments).sum(line => line.amount.units)
    <= quoted.sum(area => area.total.units)

  if quoted.size > 0 {
    treatments_are_within_totals(quoted[..quoted.size - 1], rates)
  }
}
