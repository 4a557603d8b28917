import ./damage_map
import ./jobs { random_job }
import ./quote
import ./replicas { UnpricedPattern }
import ./samples { sample_rates }

// The sample's kiln holds three tiles, and costs 70.00 to fire.
fn loads_for(map: Str) -> List<Load> {
  rates = sample_rates()
  plan(replicas.orders(damage_map.parse(map), rates), rates.kiln)
}

fn contents(map: Str) -> List<Text> {
  loads_for(map).map(load => load.replicas.map(it => "{it.pattern} {it.tile}").join(", "))
}

test "only gaps and tiles beyond repair get replicas" {
  expect contents("CGL . C").is_empty()
  expect contents("CGL X:barra M:barra") == ["barra r1c2, barra r1c3"]
}

test "one replica more than the kiln holds takes another load" {
  expect loads_for("M:barra ".repeat(3)).size == 1
  expect loads_for("M:barra ".repeat(4)).map(load => load.replicas.size) == [3, 1]
}

test "patterns are loaded in turn, and share a load where they meet" {
  expect contents("M:camelia M:barra M:camelia M:barra")
    == ["barra r1c2, barra r1c4, camelia r1c1", "camelia r1c3"]
}

test "the first replicas in a load pay its odd cents" {
  expect loads_for("M:barra ".repeat(4)).flat_map(load => load.replicas.map(it => it.firing))
    == [23.34, 23.33, 23.33, 70]
}

test "many patterns are loaded by name and in reading order, with the odd cents first" (seed: u64) {
  job = random_job(seed)
  loads = quote.price(damage_map.parse(job.map), job.rates).kiln_loads
  expect loads
    .flat_map(load => load.replicas.map(it => (it.pattern, it.tile.row, it.tile.column)))
    .is_sorted()
  expect loads.all(load => load.replicas.map(it => it.firing).reversed().is_sorted())
}

test "a kiln may be larger than any panel" {
  orders = replicas.orders(damage_map.parse("M:barra M:barra"), sample_rates())
  expect plan(orders, Kiln { capacity: Int.max_value(), per_load: 0.01 }).size == 1
}

test "a pattern with no price is refused" {
  expect loads_for(". M:bara") fails UnpricedPattern {
    tile: Position { row: 1, column: 2 },
    name: "bara",
  }
}
