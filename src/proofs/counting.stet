// Lemmas for `State.beds_booked`, which adds up only the tours that its index finds.
part of state

spec fn beds_taken_by(tours: SpecMap<Text, Tour>, inn_id: Str, date: Date) -> Int {
  tours.entry_list().sum(entry => promises.beds_taken(entry.value, inn_id, date))
}

proof fn count_one(tours: SpecMap<Text, Tour>, id: Text, inn_id: Str, date: Date) {
  claim if tours.get(id) is some(tour) {
    beds_taken_by(tours, inn_id, date)
      == beds_taken_by(tours.without(id), inn_id, date) + promises.beds_taken(tour, inn_id, date)
  }
}

proof fn count_none(tours: SpecMap<Text, Tour>, inn_id: Str, date: Date) {
  require every id: Text {
    if tours.get(id) is some(tour) { promises.beds_taken(tour, inn_id, date) == 0 }
  }

  claim beds_taken_by(tours, inn_id, date) == 0
}
