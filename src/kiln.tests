import ./damage_map
import ./jobs { random_job }
import ./quote
import ./replicas { UnpricedPattern }
import ./samples { sample_rates }

// The sample's kiln holds three tiles, and costs 70.00 to fire.
fn loads_for(map: Str) -> List<Load> {
  rates = sample_rates()
  plan(replicas.orders(damage_map.parse(map), rates), rates.kiln)
}

fn contents(map: Str) -> List<Text> {
  loads_for(map).map(load => load.replicas.map(it => "{it.pattern} {it.tile}").join(", "))
}

// Fires this many replicas of the patterns a, b, c and so on, and spells out each load.
fn packed(capacity: Capacity, counts: [Size]) -> List<Text> {
  var orders = List<Order>()
  for row, count in counts {
    for column in 0..count {
      tile = Position { row: row + 1, column: column + 1 }
      orders.push(Order { tile, pattern: "abcdef"[row..row + 1], price: 1 })
    }
  }

  plan(orders, Kiln { capacity, per_load: 70 })
    .map(load => load.replicas.map(it => it.pattern).join(""))
}

// Follows the restorer's two steps to the letter, and shares no code with `plan`.
pub fn plain_loads(orders: [Order], capacity: Int) -> List<List<Position>> {
  var loads = List<List<Position>>(), left_over = List<List<Position>>()
  for name in Set.of(orders.map(order => order.pattern)).keys().sorted() {
    var batch = List<Position>()
    for order in orders.sorted_by(it => (it.tile.row, it.tile.column)) {
      if order.pattern == name { batch.push(order.tile) }
      if batch.size == capacity { loads.push(replace(edit batch, [])) }
    }

    left_over.push(batch)
  }

  for size in reverse 1..capacity {
    for batch in left_over.filter(it => it.size == size) {
      match loads.find_where(load => load.size + size <= capacity) {
        some(at) => loads[at].extend(batch)
        none => loads.push(batch)
      }
    }
  }

  loads
}

test "only gaps and tiles beyond repair get replicas" {
  expect contents("CGL . C").is_empty()
  expect contents("CGL X:barra M:barra") == ["barra r1c2, barra r1c3"]
}

test "one replica more than the kiln holds takes another load" {
  expect loads_for("M:barra ".repeat(3)).size == 1
  expect loads_for("M:barra ".repeat(4)).map(load => load.replicas.size) == [3, 1]
}

test "a pattern that fits in one load isn't split to fill another" {
  expect contents("M:camelia M:barra M:camelia M:barra")
    == ["barra r1c2, barra r1c4", "camelia r1c1, camelia r1c3"]
}

test "a batch goes into the first load that has room, and not the fullest or the latest" {
  expect packed(10, [7, 4, 4, 2]) == ["aaaaaaadd", "bbbbcccc"]
}

test "the rule is kept even where a cleverer packing would save a load" {
  // Two loads would hold these as 3 + 2 + 2.
  expect packed(7, [3, 3, 2, 2, 2, 2]) == ["aaabbb", "ccddee", "ff"]
}

test "the first replicas in a load pay its odd cents" {
  expect loads_for("M:barra ".repeat(4)).flat_map(load => load.replicas.map(it => it.firing))
    == [23.34, 23.33, 23.33, 70]
}

test "many patterns are loaded by the restorer's steps, with the odd cents first" (seed: u64) {
  job = random_job(seed)
  wall = damage_map.parse(job.map)
  loads = quote.price(wall, job.rates).kiln_loads
  expect loads.map(load => load.replicas.map(it => it.tile))
    == plain_loads(replicas.orders(wall, job.rates), job.rates.kiln.capacity)
  expect loads.all(load => load.replicas.map(it => it.firing).reversed().is_sorted())
}

test "a kiln may be larger than any panel" {
  orders = replicas.orders(damage_map.parse("M:barra M:barra"), sample_rates())
  expect plan(orders, Kiln { capacity: Int.max_value(), per_load: 0.01 }).size == 1
}

test "a pattern with no price is refused" {
  expect loads_for(". M:bara") fails UnpricedPattern {
    tile: Position { row: 1, column: 2 },
    name: "bara",
  }
}
