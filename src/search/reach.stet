// Which stores other mixes might serve, and the stand-ins that lead the search toward them. An
// unserved store scores the same however near a set comes to serving it. Its stand-in has no limits
// on its flavors, so it gets an order, whose units off show how near that is.

import ../demand { Limits, Need, Store, Units, max_units }
import ../mixes { CartonSize, Mixes, Packing }
import ../terms { Terms }

// What some kind of set could deliver: whole cartons, with each flavor in multiples of its step.
pub type Reach { carton_size: CartonSize, steps: List<Int> }

// Every mix is in whole sleeves, or else one of `exceptions`.
fn Reach.of_sleeves(packing: Packing, exceptions: [List<Units>]) -> Reach {
  var steps = List.filled(packing.flavor_count, Int(packing.sleeve))
  for recipe in exceptions {
    for flavor, units in recipe { steps[flavor] = steps[flavor].gcd(units) }
  }

  Reach { carton_size: packing.carton_size, steps }
}

// A set may keep any current mix, even one that splits sleeves.
pub fn Reach.of_any_set(packing: Packing, terms: Terms) -> Reach {
  Reach.of_sleeves(packing, terms.recipes())
}

// Swaps move whole sleeves, so they never bring back a current mix that splits some.
pub fn Reach.of_swaps(mixes: Mixes) -> Reach { Reach.of_sleeves(mixes.packing, mixes.recipes) }

// An added mix never splits a sleeve.
pub fn Reach.of_added_mixes(packing: Packing) -> Reach { Reach.of_sleeves(packing, []) }

// Rounds each flavor's limits inward to its step, which may put the minimum above the shelf limit.
fn Reach.narrow(self, store: Store) -> Store {
  var narrowed = copy store
  for flavor, step in @steps {
    edit limits = narrowed.needs[flavor].limits
    limits = Limits {
      minimum: min(limits.minimum.round_up(step), max_units),
      shelf: limits.shelf.map(shelf => Units(shelf - shelf % step)),
    }
  }

  narrowed
}

// If this is false, no such set serves the store, so it isn't worth any work.
pub fn Reach.might_serve(self, store: Store) -> Bool {
  narrowed = @narrow(store)
  narrowed.needs.all(need => need.limits.allow(need.limits.minimum))
    and narrowed.room().fits_cartons_of(@carton_size)
}

// The stand-in wants the nearest amounts that the narrowed limits allow, and only limits its total.
pub fn Reach.stand_in(self, store: Store) -> Store {
  var stand_in = @narrow(store)
  room = stand_in.room()
  stand_in.total = Limits {
    minimum: min(room.least, max_units),
    shelf: room.most.map(most => Units(min(most, max_units))),
  }

  for edit need in stand_in.needs {
    need = Need {
      wanted: max(need.limits.minimum, min(need.wanted, need.limits.shelf else max_units)),
    }
  }

  stand_in
}

// Returns a stand-in for each store that might be served.
pub fn Reach.stand_ins(self, stores: [Store]) -> List<Store> {
  stores.filter_map(store => if @might_serve(store) { @stand_in(store) } else { none })
}
