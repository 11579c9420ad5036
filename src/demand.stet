// What the stores want, and what they can accept.

// This is far beyond any store, and leaves room to multiply quantities without overflow.
pub const max_units = 1_000_000

pub type Units = Int where 0 <= it <= max_units

pub data Limits { minimum: Units = 0, shelf: Units? = none }

pub spec fn Limits.are_broken_by(self, units: Int) -> Bool {
  units < @minimum or (@shelf is some(shelf) and units > shelf)
}

pub fn Limits.allow(self, units: Int) -> Bool {
  units >= @minimum and (if @shelf is some(shelf) { units <= shelf } else { true })
}

// One store's demand for one flavor.
pub data Need { wanted: Units = 0, limits: Limits = Limits {} }

// `needs` has an entry for each flavor, and `total` limits all flavors together.
pub data Store { name: Text, needs: List<Need>, total: Limits = Limits {} }

pub data Chain { flavors: List<Text>, stores: List<Store> }

// `delivered` has the units of each flavor.
pub spec fn Store.is_within_limits(self, delivered: [Int]) -> Bool {
  delivered.size == @needs.size
    and not @total.are_broken_by(delivered.sum())
    and every flavor, need in @needs { not need.limits.are_broken_by(delivered[flavor]) }
}

pub fn Store.accepts(self, delivered: [Int]) -> Bool {
  require delivered.size == @needs.size
  claim result == @is_within_limits(delivered)

  for flavor, need in @needs {
    if not need.limits.allow(delivered[flavor]) { return false }
  }

  @total.allow(delivered.sum())
}

// The surplus plus the shortage, over all flavors.
pub spec fn Store.misfit(self, delivered: [Int]) -> Int {
  range_list(0, @needs.size).sum(flavor => {
    ((delivered.get(flavor) else 0) - (@needs.get(flavor)?.wanted else 0)).abs()
  })
}

pub fn Store.units_off(self, delivered: [Int]) -> Int {
  require delivered.size == @needs.size
  claim result == @misfit(delivered)

  var off = 0
  for flavor, need in @needs { off += (delivered[flavor] - need.wanted).abs() }
  off
}

pub fn Store.wanted(self) -> List<Int> { @needs.map(need => Int(need.wanted)) }

// The units that a store can take in all, going by its own limits and by its flavors'.
pub data Room { least: Int, most: Int? }

// The store's limits allow `least` to `most` units in all, and one of them sets each end.
pub spec fn Store.takes(self, least: Int, most: Int) -> Bool {
  flavor_shelves = @needs.sum(need => need.limits.shelf else 0)
  least == max(@total.minimum, @needs.sum(need => need.limits.minimum))
    and if @needs.all(need => need.limits.shelf is not none) {
      most == min(flavor_shelves, @total.shelf else flavor_shelves)
    } else {
      @total.shelf is some(shelf) and most == shelf
    }
}

pub proof fn total_is_in_range(store: Store, least: Int, most: Int, delivered: [Int]) {
  require store.takes(least, most) and store.is_within_limits(delivered)
  claim least <= delivered.sum() <= most
}

pub fn Store.room(self) -> Room {
  claim if result.most is some(most) { @takes(result.least, most) }

  var shelves = List<Int>()
  if @total.shelf is some(shelf) { shelves.push(shelf) }
  if @needs.all(need => need.limits.shelf is not none) {
    shelves.push(@needs.sum(need => need.limits.shelf else 0))
  }

  Room { least: max(@total.minimum, @needs.sum(need => need.limits.minimum)), most: shelves.min() }
}

// If this is false, no choice of mixes can serve the store.
pub fn Room.fits_cartons_of(self, size: Int) -> Bool {
  if @most is some(most) { @least.round_up(size) <= most } else { true }
}
