// The cases that the restorer worked out by hand, on the example's rates.
import ./case_helpers { at_once }
import ./money { Price }
import ./quote { Quote }
import ./samples { rates_with, sample_rates }

fn Quote.area_totals(self) -> List<Price> { @areas.map(area => area.total) }

fn Quote.shares(self, load: Int) -> List<Price> {
  @kiln_loads[load - 1].replicas.map(replica => replica.firing)
}

fn Quote.work(self, area: Int) -> Text {
  @areas[area - 1].treatments.map(line => "{line.tiles.size} {line.treatment}").join(", ")
}

test "two pairs take a load each" {
  worked = at_once("M:barra . M:barra . M:camelia . M:camelia")
  expect worked.loads() == [
    "Kiln load 1: 70.00, included above / barra: r1c1 r1c3",
    "Kiln load 2: 70.00, included above / camelia: r1c5 r1c7",
  ]
  expect worked.quote.shares(1) + worked.quote.shares(2) == [35, 35, 35, 35]
  expect worked.quote.area_totals() == [94, 94, 108, 108]
  expect worked.quote.total == 489
}

test "three pairs take three loads, and not two" {
  worked = at_once("M:barra M:barra . M:camelia M:camelia . M:figura M:figura")
  expect worked.loads() == [
    "Kiln load 1: 70.00, included above / barra: r1c1 r1c2",
    "Kiln load 2: 70.00, included above / camelia: r1c4 r1c5",
    "Kiln load 3: 70.00, included above / figura: r1c7 r1c8",
  ]
  expect worked.quote.area_totals() == [173, 201, 377]
  expect worked.quote.total == 926
}

test "whole loads come first, and then the largest batch that's left" {
  worked = at_once("M:barra . {"M:camelia ".repeat(5)}. M:figura M:figura M:figura")
  expect worked.loads() == [
    "Kiln load 1: 70.00, included above / camelia: r1c3 r1c4 r1c5",
    "Kiln load 2: 70.00, included above / figura: r1c9 r1c10 r1c11",
    "Kiln load 3: 70.00, included above / camelia: r1c6 r1c7 / barra: r1c1",
  ]
  expect worked.quote.shares(3) == [23.34, 23.33, 23.33]
  expect worked.quote.area_totals() == [82.33, 421.67, 523]
  expect worked.quote.total == 1202
}

test "a small batch goes back to an earlier load that has room" {
  var her_rates = sample_rates()
  her_rates.kiln.capacity = 4
  worked = at_once("M:barra . M:camelia M:camelia . M:figura M:figura M:figura", her_rates)
  expect worked.loads() == [
    "Kiln load 1: 70.00, included above / figura: r1c6 r1c7 r1c8 / barra: r1c1",
    "Kiln load 2: 70.00, included above / camelia: r1c3 r1c4",
  ]
  expect worked.quote.area_totals() == [76.50, 201, 505.50]
  expect worked.quote.total == 958
}

test "gaps between loose tiles make one hole, with one setup" {
  worked = at_once("L M:barra M:barra L")
  expect worked.plan() == "1 1 1 1"
  expect worked.headings() == ["Area 1: 4 tiles lifted"]
  expect worked.quote.areas[0].setup == 60
  expect worked.quote.work(1) == "2 face, 2 lift, 4 clear mortar, 2 clean, 2 desalinate, 4 set"
  expect worked.quote.area_totals() == [295]
  expect worked.quote.total == 398
}

test "a lifted gap doesn't join the firm tiles beside it" {
  worked = at_once("C M:barra C\n. L .")
  expect worked.plan() == "1 2 3 / . 2 ."
  expect worked.headings()
    == ["Area 1: 1 tile in place", "Area 2: 2 tiles lifted", "Area 3: 1 tile in place"]
  expect worked.quote.area_totals() == [57.50, 212.50, 57.50]
  expect worked.quote.total == 436.50
}

test "neither a firm X nor a corner connects a gap to a loose tile" {
  worked = at_once("L X:barra M:barra\n. M:barra .")
  expect worked.plan() == "1 2 2 / . 2 ."
  expect worked.headings() == ["Area 1: 1 tile lifted", "Area 2: 3 tiles in place"]
  expect worked.quote.area_totals() == [98.50, 229]
  expect worked.quote.total == 436.50
}

test "an LX counts as loose, and an area may begin with a gap" {
  worked = at_once("M:barra M:barra LX:camelia")
  expect worked.plan() == "1 1 1"
  expect worked.headings() == ["Area 1: 3 tiles lifted"]
  expect worked.quote.work(1) == "1 cut out, 3 clear mortar, 3 set"
  expect worked.loads() == ["Kiln load 1: 70.00, included above / barra: r1c1 r1c2 / camelia: r1c3"]
  expect worked.quote.area_totals() == [288]
  expect worked.quote.total == 373
}

test "a sound tile is never lifted to save a setup" {
  expect at_once("L L L . L L L").outline() == [
    "Area 1 175.50",
    "Area 2 175.50",
    "Site minimums / desalinate 80.00 - 36.00 44.00",
    "Total in euros 395.00",
  ]
  expect at_once("L L L L L L L").outline()
    == ["Area 1 329.50", "Site minimums / desalinate 80.00 - 42.00 38.00", "Total in euros 367.50"]
}

test "capitals come first among names, but trials keep the order of the rates" {
  worked = at_once("M:barra M:Rosa", rates_with("figura", "Rosa"))
  expect worked.replicas(1) == [
    "replica of Rosa 1 x 130.00 130.00",
    "replica of barra 1 x 28.00 28.00",
    "share of kiln load 1 2 tiles 70.00",
  ]
  expect worked.loads() == ["Kiln load 1: 70.00, included above / Rosa: r1c2 / barra: r1c1"]
  expect worked.outline()
    == ["Area 1 275.00", "Color trials / barra 35.00 / Rosa 90.00", "Total in euros 400.00"]
}
