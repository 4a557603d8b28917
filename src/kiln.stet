// Fills kiln loads with replicas, and shares each load's price among the replicas in it.
import ./money { Price }
import ./panel { Position }
import ./rates { Capacity, Kiln }
import ./replicas { Order }

// An order that has its place in the kiln. Loads count from 1, and `firing` is its share of one.
pub data Replica { tile: Position, pattern: Text, price: Price, load: Int, firing: Price }

pub data Load { price: Price, replicas: List<Replica> }

internal spec fn Replica.order(self) -> Order {
  Order { tile: @tile, pattern: @pattern, price: @price }
}

// What these replicas cost with their shares of the firing, in cents.
pub spec fn made_and_fired(replicas: [Replica]) -> Int {
  replicas.sum(replica => replica.price.units) + replicas.sum(replica => replica.firing.units)
}

pub spec fn places_for(loads: [Load], tile: Position) -> Int {
  loads.sum(load => load.replicas.count(replica => replica.tile == tile))
}

// Whether a load fits in the kiln, and its replicas' shares pay for it exactly.
pub spec fn Load.is_paid_and_fits(self, number: Int, kiln: Kiln) -> Bool {
  1 <= @replicas.size <= kiln.capacity
    and @price == kiln.per_load
    and @replicas.sum(replica => replica.firing.units) == kiln.per_load.units
    and every replica in @replicas { replica.load == number }
}

// Whether each replica's share is less than a cent from an equal one.
pub spec fn Load.is_shared_evenly(self) -> Bool {
  every replica in @replicas {
    replica.firing.units * @replicas.size > @price.units - @replicas.size
      and replica.firing.units * @replicas.size < @price.units + @replicas.size
  }
}

// Whether no two loads would fit in the kiln together.
pub spec fn wastes_no_firing(loads: [Load], kiln: Kiln) -> Bool {
  every j in 0..loads.size {
    every i in 0..j {
      loads[i].replicas.size + loads[j].replicas.size > kiln.capacity
    }
  }
}

// Whether each pattern is in no more loads than its own replicas would need.
pub spec fn fires_patterns_together(loads: [Load], kiln: Kiln) -> Bool {
  every pattern: Text {
    wanted = loads.sum(load => load.replicas.count(replica => replica.pattern == pattern))
    loads.count(load => load.replicas.count(replica => replica.pattern == pattern) > 0)
      <= wanted.ceil_div(kiln.capacity)
  }
}

// No two firings give quite the same color, so a pattern is kept together even if that takes
// another load. The loads' numbers run on from those that were fired before.
pub fn plan(orders: [Order], kiln: Kiln, fired_before: Size = 0) -> List<Load> {
  claim every index, load in result { load.is_paid_and_fits(fired_before + index + 1, kiln) }
  claim every tile: Position {
    places_for(result, tile) == orders.count(order => order.tile == tile)
  }

  claim every load in result {
    every replica in load.replicas { orders.has(replica.order()) }
  }

  claim every load in result { load.is_shared_evenly() }
  claim result.size <= orders.size
  claim wastes_no_firing(result, kiln)
  claim fires_patterns_together(result, kiln)

  // The sort is stable, so whole loads come first, and equal batches stay in the order of names.
  batches = batches_of(orders, kiln.capacity).sorted_by(batch => -batch.size)
  contents = pack(batches, kiln.capacity)

  prove every pattern: Text {
    count_holding(contents, pattern) <= count_for_pattern(contents, pattern).ceil_div(kiln.capacity)
  }

  loads =
    List.filled_by(contents.size, index => fill(fired_before + index + 1, contents[index], kiln))
  prove every pattern: Text {
    loads.sum(load => load.replicas.count(replica => replica.pattern == pattern))
      == count_for_pattern(contents, pattern)
  }

  loads
}

// These three count over batches, or over the contents of loads.
spec fn count_for_tile(lists: [List<Order>], tile: Position) -> Int {
  lists.sum(list => list.count(order => order.tile == tile))
}

spec fn count_for_pattern(lists: [List<Order>], pattern: Text) -> Int {
  lists.sum(list => list.count(order => order.pattern == pattern))
}

spec fn count_holding(lists: [List<Order>], pattern: Text) -> Int {
  lists.count(list => list.count(order => order.pattern == pattern) > 0)
}

// Cuts each pattern's orders into whole loads and what's left, in the order of the patterns' names.
fn batches_of(orders: [Order], capacity: Capacity) -> List<List<Order>> {
  claim result.size <= orders.size
  claim every batch in result { 1 <= batch.size <= capacity }
  claim every batch in result {
    every order in batch { orders.has(order) }
  }

  claim every tile: Position {
    count_for_tile(result, tile) == orders.count(order => order.tile == tile)
  }

  claim every pattern: Text {
    count_holding(result, pattern) <= count_for_pattern(result, pattern).ceil_div(capacity)
  }

  queue = orders.sorted_by(order => order.pattern)
  groups = queue.group_by(order => order.pattern)
  prove every tile: Position {
    groups.entry_list().sum(it => it.value.count(order => order.tile == tile))
      == orders.count(order => order.tile == tile)
  } by {
    sum_by_groups(queue, order => order.pattern, groups, order => Int(order.tile == tile))
  }

  prove every _, group in groups {
    every order in group { orders.has(order) }
  }

  proof sum_by_groups(queue, order => order.pattern, groups, _ => 1)
  var batches = List<List<Order>>()
  for name, group in groups {
    invariant batches.size + _rest.entry_list().sum(it => it.value.size) <= orders.size
    invariant every batch in batches {
      every order in batch { orders.has(order) }
    }

    invariant every tile: Position {
      count_for_tile(batches, tile)
          + _rest.entry_list().sum(it => it.value.count(order => order.tile == tile))
        == orders.count(order => order.tile == tile)
    }

    invariant every pattern: Text {
      if _rest.has(pattern) {
        count_holding(batches, pattern) == 0 and count_for_pattern(batches, pattern) == 0
      }
    }

    invariant every pattern: Text {
      count_holding(batches, pattern) <= count_for_pattern(batches, pattern).ceil_div(capacity)
    }

    batches.append(cut_into_batches(name, group, capacity))
  }

  batches
}

fn cut_into_batches(name: Text, group: [Order], capacity: Capacity) -> List<List<Order>> {
  proved require every order in group { order.pattern == name }
  claim every batch in result { 1 <= batch.size <= capacity }
  claim every batch in result {
    every order in batch { group.has(order) }
  }

  claim every tile: Position {
    count_for_tile(result, tile) == group.count(order => order.tile == tile)
  }

  claim every pattern: Text {
    count_for_pattern(result, pattern) == if pattern == name { group.size } else { 0 }
  }

  claim every pattern: Text {
    count_holding(result, pattern) == if pattern == name { result.size } else { 0 }
  }

  claim result.size == group.size.ceil_div(capacity)

  batches = group.chunks(capacity).map(batch => copy batch)
  prove every pattern: Text {
    count_for_pattern(batches, pattern) == group.count(order => order.pattern == pattern)
  }

  batches
}

// Puts each batch into the first load that has room for all of it, or else begins a new load.
fn pack(batches: [List<Order>], capacity: Capacity) -> List<List<Order>> {
  proved require every batch in batches { 1 <= batch.size <= capacity }
  claim result.size <= batches.size
  claim every load in result { 1 <= load.size <= capacity }
  claim every j in 0..result.size {
    every i in 0..j { result[i].size + result[j].size > capacity }
  }

  claim every load in result {
    every order in load {
      any batch in batches { batch.has(order) }
    }
  }

  claim every tile: Position {
    count_for_tile(result, tile) == count_for_tile(batches, tile)
  }

  claim every pattern: Text {
    count_for_pattern(result, pattern) == count_for_pattern(batches, pattern)
  }

  claim every pattern: Text {
    count_holding(result, pattern) <= count_holding(batches, pattern)
  }

  var loads = List<List<Order>>(), at = 0, last_size = 0
  for index, batch in batches {
    invariant 0 <= at <= loads.size and every i in 0..at { loads[i].size + last_size > capacity }
    invariant every tile: Position {
      count_for_tile(loads, tile) == count_for_tile(batches[..index], tile)
    }

    invariant every pattern: Text {
      count_for_pattern(loads, pattern) == count_for_pattern(batches[..index], pattern)
    }

    invariant every pattern: Text {
      count_holding(loads, pattern) <= count_holding(batches[..index], pattern)
    }

    // The loads that had no room for the last batch have none for one as large. Skipping them keeps
    // a job with many patterns from taking quadratic time.
    if batch.size < last_size { at = 0 }
    last_size = batch.size

    while at < loads.size and loads[at].size + batch.size > capacity { at += 1 }

    if at < loads.size { loads[at].extend(batch) } else { loads.push(batch) }
  }

  loads
}

// Indexes the loads' replicas by the tiles that they replace.
pub fn by_tile(loads: [Load]) -> Map<Position, Replica> {
  claim every tile: Position { result.has(tile) == (places_for(loads, tile) > 0) }
  claim every tile, replica in result {
    replica.tile == tile and any load in loads { load.replicas.has(replica) }
  }

  var found = Map<Position, Replica>()
  for index, load in loads {
    for place, replica in load.replicas {
      invariant every tile: Position {
        found.has(tile)
          == (places_for(loads[..index], tile) > 0
            or load.replicas[..place].count(it => it.tile == tile) > 0)
      }

      found[replica.tile] = replica
    }
  }

  found
}

fn fill(number: Int, batch: [Order], kiln: Kiln) -> Load {
  require 1 <= batch.size <= kiln.capacity
  claim result.is_paid_and_fits(number, kiln)
  claim result.is_shared_evenly()
  claim result.replicas.size == batch.size
  claim every index, order in batch { result.replicas[index].order() == order }
  claim every tile: Position {
    result.replicas.count(replica => replica.tile == tile)
      == batch.count(order => order.tile == tile)
  }

  claim every pattern: Text {
    result.replicas.count(replica => replica.pattern == pattern)
      == batch.count(order => order.pattern == pattern)
  }

  shares =
    kiln.per_load.split_by_weights(List.filled(batch.size, 1)) else panic("a load isn't empty")
  replicas = List.filled_by(batch.size, index => {
    Order { tile, pattern, price } = batch[index]
    Replica { tile, pattern, price, load: number, firing: shares[index] }
  })

  Load { price: kiln.per_load, replicas }
}
