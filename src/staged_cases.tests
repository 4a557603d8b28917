// The quotes in stages that the restorer worked out by hand, on the example's rates. They're read
// back from the printed text. Her refusals are in main.tests.
import ./case_helpers { at_once, in_stages }
import ./samples { example_map, sample_rates }

test "one stage with the rest has the lines of the ordinary quote" {
  ordinary = at_once(example_map).lines()
  expect in_stages(example_map, ["rest"]).lines().join("\n")
    == ordinary.join("\n")
      .replace("Area 1:", "Stage 1\n\nArea 1:")
      .replace(
        "Total in euros 842.50",
        "Stage 1 total 842.50\n\nTotal in euros 842.50\nThe same areas in one stage 842.50",
      )
      .replace("included above", "included in stage 1")
}

test "the lifted area comes first, and then the rest" {
  worked = in_stages(example_map, ["lifted", "rest"])
  expect worked.outline() == [
    "Stage 1",
    "Area 2 377.50",
    "Color trials / camelia 50.00",
    "Site minimums / desalinate 80.00 - 18.00 62.00",
    "Stage 1 total 489.50",
    "Stage 2",
    "Area 1 149.67",
    "Area 3 86.00",
    "Area 4 82.33",
    "Color trials / barra 35.00",
    "Stage 2 total 353.00",
    "Total in euros 842.50 / The same areas in one stage 842.50",
  ]
  expect worked.loads() == [
    "Kiln load 1: 70.00, included in stage 1 / camelia: r3c5",
    "Kiln load 2: 70.00, included in stage 2 / barra: r1c1 r1c2 r4c6",
  ]
}

test "areas in no stage stay on the plan, and their replicas aren't made" {
  worked = in_stages(example_map, ["4,2"])
  expect worked.plan() == "1 1 . . . . / . . . 2 2 . / 3 3 . 2 2 . / . . . . . 4"
  expect worked.outline() == [
    "Stage 1",
    "Area 2 342.50",
    "Area 4 94.00",
    "Color trials / barra 35.00 / camelia 50.00",
    "Site minimums / desalinate 80.00 - 18.00 62.00",
    "Stage 1 total 583.50",
    "Total in euros 583.50 / The same areas in one stage 583.50 / Areas not quoted: 1 3",
  ]
  expect worked.replicas(each(2, 4))[1] == "share of kiln load 1 1 tile 35.00"
  expect worked.loads() == ["Kiln load 1: 70.00, included in stage 1 / barra: r4c6 / camelia: r3c5"]
}

test "what's made ahead counts toward the stage's minimum" {
  worked = in_stages(example_map, ["4", "1-3"])
  expect worked.outline() == [
    "Stage 1",
    "Area 4 82.33",
    "Made ahead for area 1 / replica of barra 2 x 28.00 56.00 / share of kiln load 1 2 tiles 46.67",
    "Color trials / barra 35.00",
    "Site minimums / the whole job 350.00 - 220.00 130.00",
    "Stage 1 total 350.00",
    "Stage 2",
    "Area 1 47.00",
    "Area 2 377.50",
    "Area 3 86.00",
    "Color trials / camelia 50.00",
    "Site minimums / desalinate 80.00 - 18.00 62.00",
    "Stage 2 total 622.50",
    "Total in euros 972.50 / The same areas in one stage 842.50",
  ]
  expect worked.replicas(1) == ["replica of barra: 2 made in stage 1"]
  expect worked.loads()[0] == "Kiln load 1: 70.00, included in stage 1 / barra: r1c1 r1c2 r4c6"
}

test "each stage has both kinds of minimum to itself" {
  minimums = "Site minimums / desalinate 80.00 - 6.00 74.00 / the whole job 350.00 - 172.50 177.50"
  expect in_stages("L . L", ["1", "2"]).outline() == [
    "Stage 1",
    "Area 1 98.50",
    minimums,
    "Stage 1 total 350.00",
    "Stage 2",
    "Area 2 98.50",
    minimums,
    "Stage 2 total 350.00",
    "Total in euros 700.00 / The same areas in one stage 350.00",
  ]
}

test "stages never share a load, even if two would fit together" {
  worked = in_stages("M:barra . M:barra M:camelia . M:barra M:camelia M:figura", ["1", "2", "3"])
  expect worked.outline() == [
    "Stage 1",
    "Area 1 82.34",
    "Made ahead for area 2 / replica of barra 1 x 28.00 28.00 / share of kiln load 1 1 tile 23.33",
    "Made ahead for area 3 / replica of barra 1 x 28.00 28.00 / share of kiln load 1 1 tile 23.33",
    "Color trials / barra 35.00",
    "Site minimums / the whole job 350.00 - 220.00 130.00",
    "Stage 1 total 350.00",
    "Stage 2",
    "Area 2 124.00",
    "Made ahead for area 3 / replica of camelia 1 x 42.00 42.00 / share of kiln load 2 1 tile 35.00",
    "Color trials / camelia 50.00",
    "Site minimums / the whole job 350.00 - 251.00 99.00",
    "Stage 2 total 350.00",
    "Stage 3",
    "Area 3 263.00",
    "Color trials / figura 90.00",
    "Stage 3 total 353.00",
    "Total in euros 1053.00 / The same areas in one stage 754.00",
  ]
  expect worked.replicas(3) == [
    "replica of barra: 1 made in stage 1",
    "replica of camelia: 1 made in stage 2",
    "replica of figura 1 x 130.00 130.00",
    "share of kiln load 3 1 tile 70.00",
  ]
  expect worked.loads() == [
    "Kiln load 1: 70.00, included in stage 1 / barra: r1c1 r1c3 r1c6",
    "Kiln load 2: 70.00, included in stage 2 / camelia: r1c4 r1c7",
    "Kiln load 3: 70.00, included in stage 3 / figura: r1c8",
  ]
}

test "the rest may come first" {
  expect in_stages("M:barra . M:barra . M:camelia", ["rest", "2"]).outline() == [
    "Stage 1",
    "Area 1 82.34",
    "Area 3 96.33",
    "Made ahead for area 2 / replica of barra 1 x 28.00 28.00 / share of kiln load 1 1 tile 23.33",
    "Color trials / barra 35.00 / camelia 50.00",
    "Site minimums / the whole job 350.00 - 315.00 35.00",
    "Stage 1 total 350.00",
    "Stage 2",
    "Area 2 31.00",
    "Site minimums / the whole job 350.00 - 31.00 319.00",
    "Stage 2 total 350.00",
    "Total in euros 700.00 / The same areas in one stage 350.00",
  ]
}

test "stages can save a load, and so cost less than the same areas at once" {
  var her_rates = sample_rates()
  her_rates.kiln.capacity = 7
  her_rates.site_minimum = 0
  for name in ["a", "b", "c", "d", "e", "f"] {
    her_rates.patterns[name] = her_rates.patterns["barra"]
  }

  map = "M:a M:a M:a M:c M:c M:d M:d . M:b M:b M:b M:e M:e M:f M:f"
  worked = in_stages(map, ["1", "2"], her_rates)
  expect worked.quote.stages.map(stage => stage.kiln_loads.size) == [1, 1]
  expect worked.outline().filter(line => line.lower_ascii().contains("total")) == [
    "Stage 1 total 498.00",
    "Stage 2 total 498.00",
    "Total in euros 996.00 / The same areas in one stage 1066.00",
  ]
}
