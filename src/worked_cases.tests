// The cases that the restorer worked out by hand, on the example's rates.
import ./damage_map
import ./money { Price }
import ./quote { Quote }
import ./rates { Capacity }
import ./report
import ./samples { sample_rates }

data Worked { quote: Quote, printed: Text }

fn work_out(map: Str, capacity: Capacity = 3) -> Worked {
  var her_rates = sample_rates()
  her_rates.kiln.capacity = capacity
  panel = damage_map.parse(map)
  priced = quote.price(panel, her_rates)
  Worked { quote: priced, printed: report.text(panel, priced) }
}

fn Worked.area_totals(self) -> List<Price> { @quote.areas.map(area => area.total) }

fn Worked.shares(self, load: Int) -> List<Price> {
  @quote.kiln_loads[load - 1].replicas.map(replica => replica.firing)
}

// What the printed list of loads says is in each one.
fn Worked.loads(self) -> List<Text> {
  @printed.lines()
    .split_where(line => line.starts_with("Kiln load"))[1..]
    .map(lines => lines.map(line => line.trim()).join(", "))
}

test "two pairs take a load each" {
  worked = work_out("M:barra . M:barra . M:camelia . M:camelia")
  expect worked.loads() == ["barra: r1c1 r1c3", "camelia: r1c5 r1c7"]
  expect worked.shares(1) + worked.shares(2) == [35, 35, 35, 35]
  expect worked.area_totals() == [94, 94, 108, 108]
  expect worked.quote.total == 489
}

test "three pairs take three loads, and not two" {
  worked = work_out("M:barra M:barra . M:camelia M:camelia . M:figura M:figura")
  expect worked.loads() == ["barra: r1c1 r1c2", "camelia: r1c4 r1c5", "figura: r1c7 r1c8"]
  expect worked.area_totals() == [173, 201, 377]
  expect worked.quote.total == 926
}

test "whole loads come first, and then the largest batch that's left" {
  worked = work_out("M:barra . {"M:camelia ".repeat(5)}. M:figura M:figura M:figura")
  expect worked.loads()
    == ["camelia: r1c3 r1c4 r1c5", "figura: r1c9 r1c10 r1c11", "camelia: r1c6 r1c7, barra: r1c1"]
  expect worked.shares(3) == [23.34, 23.33, 23.33]
  expect worked.area_totals() == [82.33, 421.67, 523]
  expect worked.quote.total == 1202
}

test "a small batch goes back to an earlier load that has room" {
  worked = work_out("M:barra . M:camelia M:camelia . M:figura M:figura M:figura", capacity: 4)
  expect worked.loads() == ["figura: r1c6 r1c7 r1c8, barra: r1c1", "camelia: r1c3 r1c4"]
  expect worked.area_totals() == [76.50, 201, 505.50]
  expect worked.quote.total == 958
}
