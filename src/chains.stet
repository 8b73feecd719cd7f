// Finds the chain of inns whose longest day is shortest. This knows nothing of dates, ids or the
// store: a chain is a list with an inn's position in `Puzzle.inns` for each night.

// A distance in hundreds of meters, which is how the markers beside a Dutch road count.
pub type Hectometers = Int where 0 <= it <= longest_route

const longest_route = 100_000

// `free_beds` has a number for each night of the tour. A party that's changing its tour may be
// booked here already, and a chain that stops here on `held_night` keeps that night.
pub data Lodging { at: Hectometers, free_beds: List<Int>, held_night: Int? = none }

// The inns may be in any order, and several may be at the same distance.
pub data Puzzle { inns: List<Lodging>, finish: Hectometers, nights: Size, party_size: Int }

pub data Solution { chain: List<Size>, longest_day: Hectometers }

// ## What a chain is
// Only claims use these, so that a slip in the search can't also change what it's held to.

// Whether a party can ride this chain from the start to the finish, with no day over `limit`.
pub spec fn Puzzle.is_chain(self, chain: [Size], limit: Int) -> Bool {
  chain.size == @nights
    and @can_ride(chain, @nights, limit)
    and 0 < @finish - @place_after(chain, @nights) <= limit
}

// Whether each of the first days moves forward by at most `limit`, to an inn with enough beds.
spec fn Puzzle.can_ride(self, chain: [Size], days: Int, limit: Int) -> Bool {
  days <= chain.size and every day in 0..days {
    @inns.get(chain[day]) is some(inn)
      and inn.free_beds.get(day) is some(beds)
      and beds >= @party_size
      and 0 < inn.at - @place_after(chain, day) <= limit
  }
}

pub spec fn Puzzle.place_after(self, chain: [Size], days: Int) -> Int {
  if chain.get(days - 1) is some(index) and @inns.get(index) is some(inn) { inn.at } else { 0 }
}

// ## The search

// Returns the best chain however long its days are, so that a party whose limit is too low can be
// told what it would take.
pub fn Puzzle.solve(self) -> Solution? {
  claim if result is some(best) { @is_chain(best.chain, best.longest_day) }
  claim every rival: List<Size> {
    every limit: Int {
      if @is_chain(rival, limit) { result is some(best) and best.longest_day <= limit }
    }
  }

  // A chain within one limit is also within any higher one, so halving finds the lowest.
  var best = Solution { chain: try @chain_within(longest_route), longest_day: longest_route }
  var too_short = -1
  while too_short + 1 < best.longest_day {
    invariant every rival: List<Size> { not @is_chain(rival, too_short) }

    limit = (too_short + best.longest_day) / 2
    match @chain_within(limit) {
      some(chain) => best = Solution { chain, longest_day: limit }
      none => too_short = limit
    }
  }

  best
}

// The first nights of a chain. `strain` adds up the squares of the days, so of two ways to a place,
// the one with the more even days has less. Each night that's kept takes `kept_relief` off it.
data Way { chain: List<Size>, at: Hectometers, strain: Int }

// No chain's squares add up to more, so one more night kept outweighs any unevenness.
const kept_relief = longest_route * longest_route

// Of the chains that have no day over `limit`, returns the one that keeps the most nights, and then
// has the most even days.
pub fn Puzzle.chain_within(self, limit: Int) -> List<Size>? {
  claim if result is some(chain) { @is_chain(chain, limit) }
  claim if result is none {
    every rival: List<Size> { not @is_chain(rival, limit) }
  }

  var ways: List<Way> = [Way { chain: [], at: 0, strain: 0 }]
  for night in 0..@nights {
    // Keeping one way to each inn loses no chain, since what comes next only depends on the place.
    invariant @are_all_ways(ways, night, limit)

    ways = @ride_on(ways, night, limit)
  }

  (last, _) = try easiest_to(@finish, ways, limit)
  copy ways[last].chain
}

// Whether these ways can all be ridden, and reach every place that can be reached in as many days.
spec fn Puzzle.are_all_ways(self, ways: [Way], days: Int, limit: Int) -> Bool {
  every way in ways { @is_way(way, days, limit) } and every rival: List<Size> {
    if @can_ride(rival, days, limit) {
      any way in ways { way.at == @place_after(rival, days) }
    }
  }
}

spec fn Puzzle.is_way(self, way: Way, days: Int, limit: Int) -> Bool {
  way.chain.size == days
    and @can_ride(way.chain, days, limit)
    and way.at == @place_after(way.chain, days)
}

// Returns the easiest way to each inn that's a day further on, and has room on this night.
fn Puzzle.ride_on(self, ways: [Way], night: Size, limit: Int) -> List<Way> {
  proved require @are_all_ways(ways, night, limit)
  claim @are_all_ways(result, night + 1, limit)

  var further = List<Way>()
  for index, inn in @inns {
    invariant every way in further { @is_way(way, night + 1, limit) }
    invariant every rival: List<Size> {
      if @can_ride(rival, night + 1, limit) and rival[night] < index {
        any way in further { way.at == @place_after(rival, night + 1) }
      }
    }

    beds = inn.free_beds.get(night) else continue
    if beds < @party_size { continue }
    (easiest, strain) = easiest_to(inn.at, ways, limit) else continue
    relief = if inn.held_night == night { kept_relief } else { 0 }
    further.push(Way { chain: ways[easiest].chain + [index], at: inn.at, strain: strain - relief })
  }

  further
}

// Returns which of the ways is best continued to `goal` in one day, and the strain that makes.
fn easiest_to(goal: Hectometers, ways: [Way], limit: Int) -> (Size, Int)? {
  claim if result is some((index, _)) { index < ways.size and 0 < goal - ways[index].at <= limit }
  claim if result is none {
    every way in ways { not (0 < goal - way.at <= limit) }
  }

  var easiest: (Size, Int)? = none
  for index, way in ways {
    day = goal - way.at
    if day <= 0 or day > limit { continue }
    strain = way.strain + day * day
    if easiest is some((_, least)) and least <= strain { continue }
    easiest = (index, strain)
  }

  easiest
}
