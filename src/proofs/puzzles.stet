// Lemmas for `best_stops`, which say that a chain in the puzzle is one in the saved rows, and the
// other way round.
part of planning

// Whether each position in the chain is that of its night's stop.
spec fn are_same(inns: [(Text, Inn)], chain: [Size], stops: [Stop]) -> Bool {
  chain.size == stops.size and every night, stop in stops {
    inns.get(chain[night]) is some((id, inn)) and id == stop.inn_id and inn.km == stop.km
  }
}

proof fn same_days(
  db: State,
  route: Route,
  request: Request,
  inns: [(Text, Inn)],
  puzzle: Puzzle,
  chain: [Size],
  stops: [Stop],
  limit: Int,
  own: Tour?,
) {
  require db.is_listed_as(inns)
    and db.is_posed_as(puzzle, inns, route, request.start, request.nights, request.party_size, own)
  require are_same(inns, chain, stops)
  claim puzzle.is_chain(chain, limit) == promises.is_chain(db, route, request, stops, limit, own)

  prove every day in 0..=stops.size {
    puzzle.place_after(chain, day) == promises.place_after(route, stops, day)
  }
}

spec fn position(inns: [(Text, Inn)], stop: Stop) -> Size {
  claim if inns.size <= Size.max_items() and any entry in inns { entry.0 == stop.inn_id } {
    inns.get(result)?.0 == stop.inn_id
  }

  Size.of(inns.find_where(entry => entry.0 == stop.inn_id) else 0) else 0
}

proof fn no_chain_is_missed(
  db: State,
  route: Route,
  request: Request,
  inns: [(Text, Inn)],
  puzzle: Puzzle,
  stops: [Stop],
  limit: Int,
  own: Tour?,
) {
  require db.is_listed_as(inns)
    and db.is_posed_as(puzzle, inns, route, request.start, request.nights, request.party_size, own)
  require inns.size <= Size.max_items() and stops.size <= Size.max_items()
  require promises.is_chain(db, route, request, stops, limit, own)
  claim any chain: List<Size> { puzzle.is_chain(chain, limit) }

  chain = stops.map(stop => position(inns, stop))
  prove are_same(inns, chain, stops)

  // So these positions are the chain that the claim asks for.
  same_days(db, route, request, inns, puzzle, chain, stops, limit, own)
}
