// A party of four, with every inn open on every night.
fn open_puzzle(places: [Hectometers], finish: Hectometers, nights: Size) -> Puzzle {
  inns = places.map(at => Lodging { at, free_beds: List.filled(nights, 4) })
  Puzzle { inns, finish, nights, party_size: 4 }
}

test "riding as far as possible each day isn't best" {
  puzzle = open_puzzle([40, 60, 70, 110], finish: 120, nights: 2)
  expect puzzle.solve() == Solution { chain: [0, 2], longest_day: 50 }
}

test "an inn is passed on just the night that it's a bed short" {
  var puzzle = open_puzzle([40, 60, 70, 110], finish: 120, nights: 2)
  puzzle.inns[2].free_beds = [3, 4]
  expect puzzle.solve()?.longest_day == 50
  puzzle.inns[2].free_beds = [4, 3]
  expect puzzle.solve() == Solution { chain: [0, 1], longest_day: 60 }
}

test "the ride to the finish counts as a day" {
  expect open_puzzle([10, 20], finish: 100, nights: 1).solve()
    == Solution { chain: [1], longest_day: 80 }
}

test "of the chains with the same longest day, the most even is chosen" {
  puzzle = open_puzzle([5, 30, 55, 60], finish: 160, nights: 2)
  expect puzzle.solve() == Solution { chain: [1, 3], longest_day: 100 }
}

test "a night is kept at the cost of even days, but not of a longer day" {
  var puzzle = open_puzzle([5, 30, 55, 60], finish: 160, nights: 2)
  puzzle.inns[0].held_night = 0
  puzzle.inns[2].held_night = 1
  expect puzzle.solve() == Solution { chain: [0, 3], longest_day: 100 }
}

test "a night is kept on the longest route too, however uneven that makes the days" {
  var puzzle = open_puzzle([1, 25_000, 50_000], finish: longest_route, nights: 2)
  puzzle.inns[0].held_night = 0
  expect puzzle.solve() == Solution { chain: [0, 2], longest_day: 50_000 }
}

test "the same inn on another night isn't kept" {
  var puzzle = open_puzzle([5, 30, 55, 60], finish: 160, nights: 2)
  puzzle.inns[0].held_night = 1
  expect puzzle.solve() == Solution { chain: [1, 3], longest_day: 100 }
}

test "every day moves forward" {
  expect open_puzzle([], finish: 100, nights: 1).solve() is none
  expect open_puzzle([50], finish: 100, nights: 2).solve() is none
  expect open_puzzle([50, 50], finish: 100, nights: 2).solve() is none
}

// ## Against trying every chain

type Place = Int where 1 <= it <= 30
type FewBeds = Int where 0 <= it <= 4
type FewNights = Int where 1 <= it <= 4

data DrawnInn { at: Place, free_beds: [FewBeds; 4], held_night: FewNights? }

fn every_chain(inn_count: Size, nights: Int) -> List<List<Size>> {
  if nights == 0 { return [[]] }
  var chains = List<List<Size>>()
  for start in every_chain(inn_count, nights - 1) {
    for index in 0..inn_count { chains.push(start + [index]) }
  }

  chains
}

// Returns a chain's longest day, its new nights and its strain, or none if the party can't ride it.
fn score(puzzle: Puzzle, chain: [Size]) -> (Int, Int, Int)? {
  var places: List<Int> = [0], days = List<Int>(), new_nights = 0
  for night, index in chain {
    if puzzle.inns[index].free_beds[night] < puzzle.party_size { return none }
    if puzzle.inns[index].held_night != night { new_nights += 1 }
    places.push(puzzle.inns[index].at)
  }

  places.push(puzzle.finish)
  for i in 1..places.size { days.push(places[i] - places[i - 1]) }
  if days.any(day => day <= 0) { return none }
  (try days.max(), new_nights, days.sum(day => day * day))
}

test "no chain has a shorter longest day, or then keeps more nights, or then has more even days" (
  drawn: List<DrawnInn>,
  nights: FewNights,
  is_change: Bool,
) {
  inns = drawn[..min(drawn.size, 7)].map(inn => {
    held_night = if is_change { inn.held_night.map(number => number - 1) } else { none }
    Lodging { at: inn.at, free_beds: inn.free_beds.map(beds => Int(beds)), held_night }
  })

  puzzle = Puzzle { inns, finish: 31, nights, party_size: 2 }
  best = every_chain(inns.size, nights).filter_map(chain => score(puzzle, chain)).min()
  found = puzzle.solve()
  expect found?.longest_day == best?.0
  if found is some(solution) { expect score(puzzle, solution.chain) == best }
}
