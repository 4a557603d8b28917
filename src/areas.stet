// Groups neighboring damaged tiles into work areas, each of which is set up once.
import graph
import ./panel { Condition, Panel, Position }

pub type Method = lifted | in_place

// The tiles are in order outward from the first.
pub data Area { method: Method, tiles: List<Position> }

// Tiles touch along an edge. A corner isn't enough to lift two together.
pub spec fn touch(a: Position, b: Position) -> Bool {
  (a.row == b.row and (a.column == b.column + 1 or b.column == a.column + 1))
    or (a.column == b.column and (a.row == b.row + 1 or b.row == a.row + 1))
}

pub spec fn is_loose_or_gap(condition: Condition) -> Bool {
  condition.is_loose() or condition is :gap(_)
}

// Whether there's a first tile, and each of the others is joined to it.
pub spec fn are_joined(tiles: [Position]) -> Bool {
  tiles.size > 0 and every i in 1..tiles.size {
    any j in 0..i { touch(tiles[j], tiles[i]) }
  }
}

// A lifted area has a loose tile and no firm one, and every loose tile or gap that touches it.
pub spec fn is_loose_patch(panel: Panel, tiles: [Position]) -> Bool {
  (any tile in tiles { panel.at(tile).is_loose() })
    and (every tile in tiles { is_loose_or_gap(panel.at(tile)) })
    and every tile in tiles {
      every other: Position {
        if touch(tile, other) and is_loose_or_gap(panel.at(other)) { tiles.has(other) }
      }
    }
}

// Whether these tiles are in one piece, and may be worked on by this method.
pub spec fn is_valid_area(panel: Panel, method: Method, tiles: [Position]) -> Bool {
  are_joined(tiles) and match method {
    :lifted => is_loose_patch(panel, tiles)
    :in_place => every tile in tiles {
      panel.at(tile).needs_work() and not panel.at(tile).is_loose()
    }
  }
}

// Whether an area leaves out none of these other tiles that touches it.
pub spec fn takes_in_neighbors(tiles: [Position], others: [Position]) -> Bool {
  every tile in tiles {
    every other in others {
      if touch(tile, other) { tiles.has(other) }
    }
  }
}

// Whether no tile comes before the first one, in reading order.
pub spec fn starts_at_first(tiles: [Position]) -> Bool {
  every tile in tiles { not tile.comes_before(tiles[0]) }
}

// Returns the areas in the reading order of their first tiles.
pub fn find(panel: Panel) -> List<Area> {
  claim every area in result { is_valid_area(panel, area.method, area.tiles) }
  claim every area in result {
    every other in result {
      if area.method == other.method { takes_in_neighbors(area.tiles, other.tiles) }
    }
  }

  // Each damaged tile is in exactly one area.
  claim every position: Position {
    result.sum(area => area.tiles.count_of(position))
      == if panel.at(position).needs_work() { 1 } else { 0 }
  }

  claim every j in 0..result.size {
    every i in 0..j { result[i].tiles[0].comes_before(result[j].tiles[0]) }
  }

  claim every area in result { starts_at_first(area.tiles) }
  claim result.sum(area => area.tiles.size) <= panel.tile_count()

  var areas = List<Area>(), placed = Set<Position>()
  damaged = panel.damaged()
  lifted_gaps = gaps_among_loose_tiles(panel, damaged)
  for index, start in damaged {
    invariant every earlier in damaged[..index] { placed.has(earlier) }
    invariant every area in areas { area.tiles.size > 0 and damaged[..index].has(area.tiles[0]) }
    invariant every area in areas { is_whole_area(panel, lifted_gaps, area) }
    invariant splits_no_area(panel, lifted_gaps, placed)
    invariant every position: Position {
      areas.sum(area => area.tiles.count_of(position)) == if placed.has(position) { 1 } else { 0 }
    }

    if placed.has(start) { continue }
    area = area_around(panel, lifted_gaps, start)
    proof area_is_new(panel, lifted_gaps, placed, area, area.tiles.size)
    placed.extend(area.tiles)
    areas.push(area)
  }

  prove every area in areas { is_valid_area(panel, area.method, area.tiles) } by {
    whole_area_is_valid(panel, lifted_gaps, area)
  }

  proof areas_fit(areas, damaged)
  areas
}

// Finds the gaps that reach a loose tile edge to edge, directly or through other gaps.
fn gaps_among_loose_tiles(panel: Panel, damaged: [Position]) -> Set<Position> {
  proved require every tile: Position { damaged.has(tile) == panel.at(tile).needs_work() }
  claim each_leads_to_a_loose_tile(panel, result.keys())
  claim leaves_out_no_gap(panel, result)
  claim never panics

  starts = damaged.filter(tile => panel.at(tile) is :gap(_) and touches_loose_tile(panel, tile))
  found = graph.reachable(starts, gap => gaps_beside(panel, gap))
  prove every gap in found.keys() { panel.at(gap) is :gap(_) }
  prove every gap in found.keys() { gaps_beside(panel, gap) returns _ }
  prove every gap in found.keys() {
    every next in gaps_beside(panel, gap) { found.has(next) }
  }

  prove every gap in found.keys() {
    every other: Position {
      if touch(gap, other) and panel.at(other) is :gap(_) { gaps_beside(panel, gap).has(other) }
    }
  }

  found
}

fn gaps_beside(panel: Panel, tile: Position) -> List<Position> {
  claim every other: Position {
    result.has(other) == (touch(tile, other) and panel.at(other) is :gap(_))
  }

  neighbors(tile).filter(neighbor => panel.at(neighbor) is :gap(_))
}

fn touches_loose_tile(panel: Panel, tile: Position) -> Bool {
  claim result == any other: Position { touch(tile, other) and panel.at(other).is_loose() }

  neighbors(tile).any(neighbor => panel.at(neighbor).is_loose())
}

// Whether each of these is a gap that touches a loose tile, or else one of the gaps before it.
spec fn each_leads_to_a_loose_tile(panel: Panel, gaps: [Position]) -> Bool {
  every i, gap in gaps {
    panel.at(gap) is :gap(_)
      and ((any other: Position { touch(gap, other) and panel.at(other).is_loose() })
        or any j in 0..i { touch(gap, gaps[j]) })
  }
}

spec fn leaves_out_no_gap(panel: Panel, lifted_gaps: Set<Position>) -> Bool {
  every tile: Position, other: Position {
    if (panel.at(tile).is_loose() or lifted_gaps.has(tile))
        and touch(tile, other)
        and panel.at(other) is :gap(_) {
      lifted_gaps.has(other)
    }
  }
}

proof fn whole_area_is_valid(panel: Panel, lifted_gaps: Set<Position>, area: Area) {
  require each_leads_to_a_loose_tile(panel, lifted_gaps.keys()),
    leaves_out_no_gap(panel, lifted_gaps)
  require is_whole_area(panel, lifted_gaps, area)
  claim is_valid_area(panel, area.method, area.tiles)

  if area.method is :lifted and every tile in area.tiles { not panel.at(tile).is_loose() } {
    no_gap_without_loose_tile(panel, lifted_gaps, area, lifted_gaps.keys().size)
  }
}

// A lifted area with no loose tile could have none of the first `count` lifted gaps either.
proof fn no_gap_without_loose_tile(
  panel: Panel,
  lifted_gaps: Set<Position>,
  area: Area,
  count: Int,
) {
  require each_leads_to_a_loose_tile(panel, lifted_gaps.keys()),
    0 <= count <= lifted_gaps.keys().size
  require is_whole_area(panel, lifted_gaps, area), area.method is :lifted
  require every tile in area.tiles { not panel.at(tile).is_loose() }
  claim every i in 0..count { not area.tiles.has(lifted_gaps.keys()[i]) }

  if count > 0 {
    no_gap_without_loose_tile(panel, lifted_gaps, area, count - 1)
  }
}

// How the tile at this position is worked on, or none if it needs no work.
fn method_at(panel: Panel, lifted_gaps: Set<Position>, position: Position) -> Method? {
  claim (result is none) == not panel.at(position).needs_work()
  claim (result == :lifted)
    == (panel.at(position).is_loose()
      or (panel.at(position) is :gap(_) and lifted_gaps.has(position)))

  condition = panel.at(position)
  if condition.is_loose() or (condition is :gap(_) and lifted_gaps.has(position)) { return :lifted }
  if condition.needs_work() { :in_place } else { none }
}

// Whether an area is one whole patch: all its tiles are worked on by its method, each is joined to
// the first, and no tile that could join them is left out.
spec fn is_whole_area(panel: Panel, lifted_gaps: Set<Position>, area: Area) -> Bool {
  are_joined(area.tiles)
    and (every tile in area.tiles { method_at(panel, lifted_gaps, tile) == area.method })
    and every tile in area.tiles {
      every other: Position {
        if touch(tile, other) and method_at(panel, lifted_gaps, other) == area.method {
          area.tiles.has(other)
        }
      }
    }
}

spec fn splits_no_area(panel: Panel, lifted_gaps: Set<Position>, placed: Set<Position>) -> Bool {
  every tile: Position, other: Position {
    if placed.has(tile)
        and touch(tile, other)
        and method_at(panel, lifted_gaps, other) == method_at(panel, lifted_gaps, tile) {
      placed.has(other)
    }
  }
}

// If an area's first tile hasn't been placed, none of its first `count` tiles has.
proof fn area_is_new(
  panel: Panel,
  lifted_gaps: Set<Position>,
  placed: Set<Position>,
  area: Area,
  count: Int,
) {
  require is_whole_area(panel, lifted_gaps, area), splits_no_area(panel, lifted_gaps, placed)
  require not placed.has(area.tiles[0]), 0 <= count <= area.tiles.size
  claim every i in 0..count { not placed.has(area.tiles[i]) }

  if count > 0 { area_is_new(panel, lifted_gaps, placed, area, count - 1) }
}

// Areas that don't overlap have no more tiles than the list that they're taken from.
proof fn areas_fit(areas: [Area], damaged: [Position]) {
  require every tile: Position {
    areas.sum(area => area.tiles.count_of(tile)) <= if damaged.has(tile) { 1 } else { 0 }
  }

  claim areas.sum(area => area.tiles.size) <= damaged.size

  tiles = areas.flat_map(area => area.tiles)
  tiles_add_up(areas)

  pigeonhole(tiles, tile => tile, damaged)
}

proof fn tiles_add_up(areas: [Area]) {
  spec tiles = areas.flat_map(area => area.tiles)
  claim tiles.size == areas.sum(area => area.tiles.size)
  claim every tile: Position {
    tiles.count_of(tile) == areas.sum(area => area.tiles.count_of(tile))
  }

  if areas.size > 0 { tiles_add_up(areas[..areas.size - 1]) }
}

fn area_around(panel: Panel, lifted_gaps: Set<Position>, start: Position) -> Area {
  proved require panel.at(start).needs_work()
  claim is_whole_area(panel, lifted_gaps, result)
  claim result.tiles[0] == start
  claim every position: Position { result.tiles.count_of(position) <= 1 }
  claim never panics

  method = method_at(panel, lifted_gaps, start) else panic("an area starts at a damaged tile")
  tiles =
    graph.reachable([start], tile => neighbors_worked_by(panel, lifted_gaps, method, tile)).keys()
  prove every tile in tiles { method_at(panel, lifted_gaps, tile) == method }
  prove every tile in tiles {
    neighbors_worked_by(panel, lifted_gaps, method, tile) returns _
  }

  prove every tile in tiles {
    every next in neighbors_worked_by(panel, lifted_gaps, method, tile) { tiles.has(next) }
  }

  prove every tile in tiles {
    every other: Position {
      if touch(tile, other) and method_at(panel, lifted_gaps, other) == method {
        neighbors_worked_by(panel, lifted_gaps, method, tile).has(other)
      }
    }
  }

  Area { method, tiles }
}

fn neighbors_worked_by(
  panel: Panel,
  lifted_gaps: Set<Position>,
  method: Method,
  tile: Position,
) -> List<Position> {
  claim every other: Position {
    result.has(other) == (touch(tile, other) and method_at(panel, lifted_gaps, other) == method)
  }

  neighbors(tile).filter(neighbor => method_at(panel, lifted_gaps, neighbor) == method)
}

fn neighbors(tile: Position) -> [Position; 4] {
  claim every other: Position { result.has(other) == touch(tile, other) }

  Position { row, column } = tile
  [
    Position { row: row - 1, column },
    Position { row, column: column - 1 },
    Position { row, column: column + 1 },
    Position { row: row + 1, column },
  ]
}
