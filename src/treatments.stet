// Charges some tiles for the treatments that they require.
import ./ceiling
import ./money { Price }
import ./panel { Panel, Position }
import ./rates { Rates, follows_order }

// One treatment, and the tiles of an area that get it.
pub data Line { treatment: Text, tiles: List<Position>, per_tile: Price, amount: Price }

pub spec fn times_charged(lines: [Line], tile: Position, treatment: Text) -> Int {
  lines.sum(line => if line.treatment == treatment { line.tiles.count_of(tile) } else { 0 })
}

pub spec fn is_at_her_rate(line: Line, rates: Rates) -> Bool {
  rates.treatments.get(line.treatment) is some(treatment)
    and line.per_tile == treatment.per_tile
    and line.amount.units == treatment.per_tile.units * line.tiles.size
}

spec fn is_needed(panel: Panel, rates: Rates, tiles: [Position], name: Text) -> Bool {
  tiles.filter(tile => rates.steps.requires(panel.at(tile), name)).size > 0
}

// Going through the treatments, and not the defects, is what keeps a step that two defects share
// from being charged twice.
pub fn lines_for(panel: Panel, rates: Rates, tiles: [Position]) -> List<Line> {
  claim if succeeds {
    every line in result { is_at_her_rate(line, rates) }
  }

  claim if succeeds {
    every tile: Position, name: Text {
      is_due = rates.treatments.has(name) and rates.steps.requires(panel.at(tile), name)
      times_charged(result, tile, name) == if is_due { tiles.count_of(tile) } else { 0 }
    }
  }

  claim if succeeds {
    follows_order(result.map(line => line.treatment), rates.treatments.keys())
  }

  claim if succeeds {
    every line in result {
      line.tiles.size > 0 and every tile in line.tiles { tiles.has(tile) }
    }
  }

  spec most = tiles.size * ceiling.for_treatments(rates)
  claim if succeeds {
    result.sum(line => line.amount.units) <= most
  } else {
    most > Int.max_value()
  }

  var lines = List<Line>()
  for name, treatment in rates.treatments {
    invariant lines.map(line => line.treatment)
        + _rest.keys().filter(key => is_needed(panel, rates, tiles, key))
      == rates.treatments.keys().filter(key => is_needed(panel, rates, tiles, key))

    spec left = _rest.entry_list().sum(entry => entry.value.per_tile.units)

    invariant lines.sum(line => line.amount.units) + tiles.size * left <= most
    invariant every tile: Position, other: Text {
      is_done = rates.treatments.has(other) and not _rest.has(other)
      is_due = is_done and rates.steps.requires(panel.at(tile), other)
      times_charged(lines, tile, other) == if is_due { tiles.count_of(tile) } else { 0 }
    }

    treated = tiles.filter(tile => rates.steps.requires(panel.at(tile), name))
    if treated.is_empty() { continue }
    amount = money.times(treatment.per_tile, treated.size)
    lines.push(Line { treatment: name, tiles: treated, per_tile: treatment.per_tile, amount })
  }

  lines
}
