// The rules from a whole map to its quote. They're stated on the map's own words, so they don't
// depend on how the code reads a word, or on what it makes of a tile's condition.
import ./area_quotes { replicas_charged }
import ./areas { touch }
import ./damage_map
import ./kiln { places_for }
import ./map_meaning { has_mark, pattern_in, rows_in, stands_for, word_at }
import ./panel { Position }
import ./quote { Quote }
import ./rates { Rates }
import ./steps { Steps }
import ./treatments { times_charged }

pub proof fn quote_follows_the_map(map: Str, rates: Rates) {
  spec rows = rows_in(map.lines())

  claim if damage_map.parse(map) returns panel and quote.price(panel, rates) returns priced {
    every tile: Position {
      is_priced_as_marked(priced, tile, word_at(rows, tile), rates.steps)
    }
  }

  claim if damage_map.parse(map) returns panel and quote.price(panel, rates) returns priced {
    every area in priced.areas {
      if area.method is :lifted { is_lifted_as_marked(area.tiles, rows) }
    }
  }

  if damage_map.parse(map) returns panel {
    prove every tile: Position { stands_for(word_at(rows, tile), panel.at(tile)) }
  }
}

spec fn is_priced_as_marked(priced: Quote, tile: Position, word: [u8], steps: Steps) -> Bool {
  is_replaced_as_marked(priced, tile, word)
    and is_treated_as_marked(priced, tile, word, steps)
    and is_worked_as_marked(priced, tile, word)
}

// An X or an M is charged for one replica of the pattern that it names, which has one place in the
// kiln. No other tile has either.
spec fn is_replaced_as_marked(priced: Quote, tile: Position, word: [u8]) -> Bool {
  wanted = if has_mark(word, 'X') or has_mark(word, 'M') { 1 } else { 0 }
  replicas_charged(priced.areas, tile) == wanted
    and places_for(priced.kiln_loads, tile) == wanted
    and every area in priced.areas {
      every replica in area.replicas {
        if replica.tile == tile { replica.pattern == pattern_in(word) }
      }
    }
}

// A tile is charged once for each step that one of its marks lists, and for no other.
spec fn is_treated_as_marked(priced: Quote, tile: Position, word: [u8], steps: Steps) -> Bool {
  every treatment: Text {
    priced.areas.sum(area => times_charged(area.treatments, tile, treatment))
      == if calls_for(word, treatment, steps) { 1 } else { 0 }
  }
}

spec fn calls_for(word: [u8], treatment: Text, steps: Steps) -> Bool {
  if has_mark(word, 'X') { return steps.beyond_repair.has(treatment) }
  (has_mark(word, 'M') and steps.gap.has(treatment))
    or (has_mark(word, 'C') and steps.crack.has(treatment))
    or (has_mark(word, 'G') and steps.lost_glaze.has(treatment))
    or (has_mark(word, 'L') and steps.loose.has(treatment))
}

// A dot is in no area, and any other tile is in one. Unless it's an M, that area is lifted just if
// the tile has an L.
spec fn is_worked_as_marked(priced: Quote, tile: Position, word: [u8]) -> Bool {
  priced.areas.sum(area => area.tiles.count_of(tile)) == (if word == "." { 0 } else { 1 })
    and every area in priced.areas {
      if area.tiles.has(tile) and not has_mark(word, 'M') {
        (area.method is :lifted) == has_mark(word, 'L')
      }
    }
}

// A lifted area has an L, and every L or M that shares an edge with one of its tiles.
spec fn is_lifted_as_marked(tiles: [Position], rows: [[[u8]]]) -> Bool {
  (any tile in tiles { has_mark(word_at(rows, tile), 'L') }) and every tile in tiles {
    every other: Position {
      word = word_at(rows, other)
      if touch(tile, other) and (has_mark(word, 'L') or has_mark(word, 'M')) { tiles.has(other) }
    }
  }
}
