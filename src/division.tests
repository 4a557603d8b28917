import ./damage_map
import ./samples { sample_rates }

// Spells out each stage's areas, the tiles that it makes replicas for, and its trials.
fn divided(map: Str, values: [Text]) -> List<Text> {
  wall = damage_map.parse(map)
  ordinary = quote.price(wall, sample_rates())
  stage_of = schedule.assign(schedule.parse(values), ordinary.areas.map(area => area.method))
  divide(ordinary, replicas.orders(wall, sample_rates()), stage_of, values.size).stages
    .map(work => {
      "{work.areas} {work.orders.map(it => it.tile)} {work.trials.map(it => it.pattern).join(" ")}"
    })
}

test "a pattern is made in the first stage that needs it, in reading order" {
  expect divided("M:barra . M:camelia . M:barra M:camelia", ["3", "2,1"])
    == ["[3] [r1c1, r1c3, r1c5, r1c6] barra camelia", "[1, 2] [] "]
  expect divided("M:barra . M:camelia . M:barra M:camelia", ["1", "3", "2"])
    == ["[1] [r1c1, r1c5] barra", "[3] [r1c3, r1c6] camelia", "[2] [] "]
}

test "nothing is made or tried for an area in no stage" {
  expect divided("M:barra M:figura . M:barra", ["2"]) == ["[2] [r1c4] barra"]
}
