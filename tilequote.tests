// Uses the library by its public names alone.
const example_map: [u8] = embed "example/panel.txt"
const example_rates: [u8] = embed "example/rates.json"
const example_quote: [u8] = embed "example/quote.txt"
const example_in_stages: [u8] = embed "example/quote_in_stages.txt"

test "the example's files give the example's quote" {
  wall = parse_map(example_map.utf8_lossy())
  expect report_text(wall, price(wall, parse_rates(example_rates))) == example_quote.utf8_lossy()
}

test "a caller can build the panel and the rates, with names that a map can't hold" {
  her_rates = Rates {
    treatments: Map.of_pairs([("bond", Treatment { per_tile: 14 })]),
    steps: Steps { crack: ["bond"], lost_glaze: [], loose: [], beyond_repair: [], gap: [] },
    setup: Setup { lifted: 60, in_place: 15 },
    patterns: Map.of_pairs([("azul e branco", Pattern { replica: 28, color_trial: 35 })]),
    kiln: Kiln { capacity: 3, per_load: 70 },
  }

  wall = Panel { rows: [[:repairable(Defects { is_cracked: true }), :gap("azul e branco")]] }
  expect price(wall, her_rates).total == 162  // 15 + 14 + 28 + 70 + 35
}

test "names that the library reads are composed, and ones that a caller builds are left alone" {
  apart = "came\u{301}lia"
  her_rates = parse_rates(example_rates.replace("camelia", apart))
  expect price(parse_map("M:{apart}"), her_rates).color_trials.map(trial => trial.pattern)
    == ["cam\u{e9}lia"]
  expect price(Panel { rows: [[:gap(apart)]] }, her_rates) fails UnpricedPattern { .. }

  var built = her_rates
  built.patterns[apart] = Pattern { replica: 1, color_trial: 2 }
  both = Panel { rows: [[:gap(apart), :gap("cam\u{e9}lia")]] }
  expect price(both, built).color_trials.map(trial => trial.price) == [50, 2]
}

test "a quote is still written out if a caller has emptied one of its loads" {
  wall = parse_map(example_map.utf8_lossy())
  var priced = price(wall, parse_rates(example_rates))
  priced.kiln_loads[0].replicas.clear()
  expect report_text(wall, priced)
    .ends_with("842.50\n\nKiln load 2: 70.00, included above\n  camelia: r3c5\n")
}

test "a caller can tell what was refused" {
  expect parse_map("") fails MapProblem.no_tiles
  expect parse_rates("[]") fails RatesProblem { .. }
  expect price(parse_map("M:rosa"), parse_rates(example_rates)) fails UnpricedPattern { .. }
}

test "a caller can quote the example in stages" {
  wall = parse_map(example_map.utf8_lossy())
  priced = price_in_stages(wall, parse_rates(example_rates), [[4], [3, 1, 2]])
  expect priced.stages.map(stage => stage.total) == [350, 622.50]
  expect staged_report_text(wall, priced) == example_in_stages.utf8_lossy()
}

fn expect_refusal(stages: [List<Int>], stage: Int, reason: StageProblem) {
  _ = price_in_stages(parse_map("C . L"), parse_rates(example_rates), stages) catch BadStage(bad) {
    expect bad == BadStage { stage, reason }
    return
  }

  panic("the stages weren't refused")
}

test "a caller can tell which stage was refused, and why" {
  area = each(Int.min_value(), -1, 0, 3, Int.max_value())
  expect_refusal([[1], [area]], 2, :no_such_area(area, 2))
  expect_refusal([[2, 2]], 1, :given_twice(2, 1))
  expect_refusal([[1, 2], [1]], 2, :given_twice(1, 1))
  expect_refusal([[], [1]], 1, :no_area)
}

test "a caller can read the VAT in a quote, and in each stage" {
  wall = parse_map(example_map.utf8_lossy())
  her_rates = Rates { ..parse_rates(example_rates), vat_percent: 23 }
  at_once = price(wall, her_rates)
  expect at_once.vat == Vat { percent: 23, charged_on: 842.50, amount: 193.78 }
  expect at_once.total == 1036.28

  priced = price_in_stages(wall, her_rates, [[4], [1, 2, 3]])
  expect priced.stages.map(stage => stage.vat.amount) == [80.50, 143.18]
  expect priced.stages.map(stage => stage.total) == [430.50, 765.68]
  expect priced.vat == Vat { percent: 23, charged_on: 972.50, amount: 223.68 }
  expect (priced.total, priced.in_one_stage) == (1196.18, 1036.28)
}
