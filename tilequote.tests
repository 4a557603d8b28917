// Uses the library by its public names alone.
const example_map: [u8] = embed "example/panel.txt"
const example_rates: [u8] = embed "example/rates.json"
const example_quote: [u8] = embed "example/quote.txt"

test "the example's files give the example's quote" {
  wall = parse_map(example_map.utf8_lossy())
  expect report_text(wall, price(wall, parse_rates(example_rates))) == example_quote.utf8_lossy()
}

test "a caller can build the panel and the rates, with names that a map can't hold" {
  her_rates = Rates {
    treatments: Map.of_pairs([("bond", Treatment { per_tile: 14 })]),
    steps: Steps { crack: ["bond"], lost_glaze: [], loose: [], beyond_repair: [], gap: [] },
    setup: Setup { lifted: 60, in_place: 15 },
    patterns: Map.of_pairs([("azul e branco", Pattern { replica: 28, color_trial: 35 })]),
    kiln: Kiln { capacity: 3, per_load: 70 },
  }

  wall = Panel { rows: [[:repairable(Defects { is_cracked: true }), :gap("azul e branco")]] }
  expect price(wall, her_rates).total == 162  // 15 + 14 + 28 + 70 + 35
}

test "a caller can tell what was refused" {
  expect parse_map("") fails MapProblem.no_tiles
  expect parse_rates("[]") fails RatesProblem { .. }
  expect price(parse_map("M:rosa"), parse_rates(example_rates)) fails UnpricedPattern { .. }
}
