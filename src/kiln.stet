// Fills kiln loads with replicas, and shares each load's price among the replicas in it.
import ./money { Price }
import ./panel { Position }
import ./rates { Kiln }
import ./replicas { Order }

// An order that has its place in the kiln. Loads count from 1, and `firing` is its share of one.
pub data Replica { tile: Position, pattern: Text, price: Price, load: Int, firing: Price }

pub data Load { price: Price, replicas: List<Replica> }

internal spec fn Replica.order(self) -> Order {
  Order { tile: @tile, pattern: @pattern, price: @price }
}

pub spec fn places_for(loads: [Load], tile: Position) -> Int {
  loads.sum(load => load.replicas.count(replica => replica.tile == tile))
}

// Whether a load fits in the kiln, and its replicas' shares pay for it exactly.
pub spec fn Load.is_paid_and_fits(self, number: Int, kiln: Kiln) -> Bool {
  1 <= @replicas.size <= kiln.capacity
    and @price == kiln.per_load
    and @replicas.sum(replica => replica.firing.units) == kiln.per_load.units
    and every replica in @replicas { replica.load == number }
}

// Whether each replica's share is less than a cent from an equal one.
pub spec fn Load.is_shared_evenly(self) -> Bool {
  every replica in @replicas {
    replica.firing.units * @replicas.size > @price.units - @replicas.size
      and replica.firing.units * @replicas.size < @price.units + @replicas.size
  }
}

// Loads the kiln a pattern at a time, so that tiles which have to match are mostly fired together.
pub fn plan(orders: [Order], kiln: Kiln) -> List<Load> {
  claim every index, load in result { load.is_paid_and_fits(index + 1, kiln) }
  claim every tile: Position {
    places_for(result, tile) == orders.count(order => order.tile == tile)
  }

  claim every load in result {
    every replica in load.replicas { orders.has(replica.order()) }
  }

  claim every load in result { load.is_shared_evenly() }

  // No firing is wasted.
  claim every index in 0..result.size - 1 { result[index].replicas.size == kiln.capacity }

  queue = orders.sorted_by(order => order.pattern)
  var loads = List<Load>(), loaded = 0
  while loaded < queue.size {
    invariant every tile: Position {
      places_for(loads, tile) == queue[..loaded].count(order => order.tile == tile)
    }

    invariant every index, load in loads {
      load.replicas.size == kiln.capacity or (index == loads.size - 1 and loaded == queue.size)
    }

    batch = queue[loaded..].first_items(kiln.capacity)
    loads.push(fill(loads.size + 1, batch, kiln))
    loaded += batch.size
  }

  loads
}

// Indexes the loads' replicas by the tiles that they replace.
pub fn by_tile(loads: [Load]) -> Map<Position, Replica> {
  claim every tile: Position { result.has(tile) == (places_for(loads, tile) > 0) }
  claim every tile, replica in result {
    replica.tile == tile and any load in loads { load.replicas.has(replica) }
  }

  var found = Map<Position, Replica>()
  for index, load in loads {
    for place, replica in load.replicas {
      invariant every tile: Position {
        found.has(tile)
          == (places_for(loads[..index], tile) > 0
            or load.replicas[..place].count(it => it.tile == tile) > 0)
      }

      found[replica.tile] = replica
    }
  }

  found
}

fn fill(number: Int, batch: [Order], kiln: Kiln) -> Load {
  require 1 <= batch.size <= kiln.capacity
  claim result.is_paid_and_fits(number, kiln)
  claim result.is_shared_evenly()
  claim result.replicas.size == batch.size
  claim every index, order in batch { result.replicas[index].order() == order }
  claim every tile: Position {
    result.replicas.count(replica => replica.tile == tile)
      == batch.count(order => order.tile == tile)
  }

  shares =
    kiln.per_load.split_by_weights(List.filled(batch.size, 1)) else panic("a load isn't empty")
  replicas = List.filled_by(batch.size, index => {
    Order { tile, pattern, price } = batch[index]
    Replica { tile, pattern, price, load: number, firing: shares[index] }
  })

  Load { price: kiln.per_load, replicas }
}
