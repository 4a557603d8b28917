// Groups neighboring damaged tiles into work areas, each of which is set up once.
import graph
import ./panel { Panel, Position }

pub type Method = lifted | in_place

// The tiles are in order outward from the first.
pub data Area { method: Method, tiles: List<Position> }

// How the tile at this position is worked on, or none if it needs no work.
pub fn method_at(panel: Panel, position: Position) -> Method? {
  claim (result is none) == not panel.at(position).needs_work()
  claim (result == :lifted) == panel.at(position).is_loose()

  condition = panel.at(position)
  if condition.is_loose() { :lifted } else if condition.needs_work() { :in_place } else { none }
}

// Tiles touch along an edge. A corner isn't enough to lift two together.
pub spec fn touch(a: Position, b: Position) -> Bool {
  (a.row == b.row and (a.column == b.column + 1 or b.column == a.column + 1))
    or (a.column == b.column and (a.row == b.row + 1 or b.row == a.row + 1))
}

// Whether these tiles are one whole patch: all are worked on by this method, each is joined to the
// first, and no tile that could join them is left out.
pub spec fn is_whole_area(panel: Panel, method: Method, tiles: [Position]) -> Bool {
  tiles.size > 0
    and (every tile in tiles { method_at(panel, tile) == method })
    and (every i in 1..tiles.size {
      any j in 0..i { touch(tiles[j], tiles[i]) }
    })
    and every tile in tiles {
      every other: Position {
        if touch(tile, other) and method_at(panel, other) == method { tiles.has(other) }
      }
    }
}

// Whether no tile comes before the first one, in reading order.
pub spec fn starts_at_first(tiles: [Position]) -> Bool {
  every tile in tiles { not tile.comes_before(tiles[0]) }
}

// Returns the areas in the reading order of their first tiles.
pub fn find(panel: Panel) -> List<Area> {
  claim every area in result { is_whole_area(panel, area.method, area.tiles) }

  // Each damaged tile is in exactly one area.
  claim every position: Position {
    result.sum(area => area.tiles.count_of(position))
      == if panel.at(position).needs_work() { 1 } else { 0 }
  }

  claim every j in 0..result.size {
    every i in 0..j { result[i].tiles[0].comes_before(result[j].tiles[0]) }
  }

  claim every area in result { starts_at_first(area.tiles) }
  claim result.sum(area => area.tiles.size) <= panel.tile_count()

  var areas = List<Area>(), placed = Set<Position>()
  damaged = panel.damaged()
  for index, start in damaged {
    invariant every earlier in damaged[..index] { placed.has(earlier) }
    invariant every tile in placed { panel.at(tile).needs_work() }
    invariant every area in areas { area.tiles.size > 0 and damaged[..index].has(area.tiles[0]) }
    invariant splits_no_area(panel, placed)
    invariant every position: Position {
      areas.sum(area => area.tiles.count_of(position)) == if placed.has(position) { 1 } else { 0 }
    }

    if placed.has(start) { continue }
    area = area_around(panel, start)
    proof area_is_new(panel, placed, area, area.tiles.size)
    prove every tile in area.tiles { damaged[index..].has(tile) }
    prove starts_at_first(area.tiles)
    placed.extend(area.tiles)
    areas.push(area)
  }

  proof areas_fit(areas, damaged)
  areas
}

spec fn splits_no_area(panel: Panel, placed: Set<Position>) -> Bool {
  every tile: Position, other: Position {
    if placed.has(tile)
        and touch(tile, other)
        and method_at(panel, other) == method_at(panel, tile) {
      placed.has(other)
    }
  }
}

// If an area's first tile hasn't been placed, none of its first `count` tiles has.
proof fn area_is_new(panel: Panel, placed: Set<Position>, area: Area, count: Int) {
  require is_whole_area(panel, area.method, area.tiles), splits_no_area(panel, placed)
  require not placed.has(area.tiles[0]), 0 <= count <= area.tiles.size
  claim every i in 0..count { not placed.has(area.tiles[i]) }

  if count > 0 { area_is_new(panel, placed, area, count - 1) }
}

// Areas that don't overlap have no more tiles than the list that they're taken from.
proof fn areas_fit(areas: [Area], damaged: [Position]) {
  require every tile: Position {
    areas.sum(area => area.tiles.count_of(tile)) <= if damaged.has(tile) { 1 } else { 0 }
  }

  claim areas.sum(area => area.tiles.size) <= damaged.size

  tiles = areas.flat_map(area => area.tiles)
  tiles_add_up(areas)

  pigeonhole(tiles, tile => tile, damaged)
}

proof fn tiles_add_up(areas: [Area]) {
  spec tiles = areas.flat_map(area => area.tiles)
  claim tiles.size == areas.sum(area => area.tiles.size)
  claim every tile: Position {
    tiles.count_of(tile) == areas.sum(area => area.tiles.count_of(tile))
  }

  if areas.size > 0 { tiles_add_up(areas[..areas.size - 1]) }
}

fn area_around(panel: Panel, start: Position) -> Area {
  claim is_whole_area(panel, result.method, result.tiles)
  claim result.tiles[0] == start
  claim every position: Position { result.tiles.count_of(position) <= 1 }

  method = method_at(panel, start) else panic("an area starts at a damaged tile")
  tiles = graph.reachable([start], tile => neighbors_worked_by(panel, method, tile)).keys()
  prove every tile in tiles { method_at(panel, tile) == method }
  prove every tile in tiles { neighbors_worked_by(panel, method, tile) returns _ }
  prove every tile in tiles {
    every next in neighbors_worked_by(panel, method, tile) { tiles.has(next) }
  }

  prove every tile in tiles {
    every other: Position {
      if touch(tile, other) and method_at(panel, other) == method {
        neighbors_worked_by(panel, method, tile).has(other)
      }
    }
  }

  Area { method, tiles }
}

fn neighbors_worked_by(panel: Panel, method: Method, tile: Position) -> List<Position> {
  claim every other: Position {
    result.has(other) == (touch(tile, other) and method_at(panel, other) == method)
  }

  Position { row, column } = tile
  neighbors = [
    Position { row: row - 1, column },
    Position { row, column: column - 1 },
    Position { row, column: column + 1 },
    Position { row: row + 1, column },
  ]

  neighbors.filter(neighbor => method_at(panel, neighbor) == method)
}
