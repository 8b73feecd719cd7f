// Plays a busy stretch of random offers, bookings and cancellations against the real server, and
// compares each answer with a model that keeps its own count of beds and tries every chain. The
// proofs in chains.stet don't cover what feeds the search or uses its answer, and this does.
import random
import server/scenarios { TestClient }
import ../share/distance { Km }
import ./account { signed_in }
import ./beds { march, night_in_march, offer_beds }
import ./booking { booking_of }
import ./inns { add_inn }
import ./itinerary { Request }
import ./main { play }
import ./planning { plan_for }
import ./route { set_length }
import ./state { BedCount }
import ./tours

// Out of order, and with two inns in one place.
const places = [60, 15, 85, 40, 60, 30]
const finish = 100
const last_day = 8

// `inns` has an inn's number for each night.
data Party { id: Text, size: Int, first_day: Int, inns: List<Int> }

data Model {
  inn_ids: List<Text> = [],
  offered: Map<(Int, Int), Int> = Map(),
  parties: List<Party> = [],
}

fn Model.booked(self, inn: Int, day: Int) -> Int {
  @parties.filter(party => party.inns.get(day - party.first_day) == inn).sum(party => party.size)
}

fn Model.has_room(self, inn: Int, day: Int, size: Int) -> Bool {
  @booked(inn, day) + size <= (@offered.get((inn, day)) else 0)
}

// The shortest longest day for a party that sets out from `place` on `day`.
fn Model.best(self, place: Int, day: Int, nights: Int, size: Int) -> Int? {
  if nights == 0 { return finish - place }
  var options = List<Int>()
  for inn, at in places {
    if at <= place or not @has_room(inn, day, size) { continue }
    options.push(max(at - place, @best(at, day + 1, nights - 1, size) else continue))
  }

  options.min()
}

fn Model.offer(edit self, office: TestClient, inn: Int, day: Int, beds: BedCount) {
  is_refused = offer_beds(office, @inn_ids[inn], march(day), march(day), beds) fails _
  expect is_refused == (beds < @booked(inn, day))
  if not is_refused { @offered[(inn, day)] = beds }
}

fn Model.book(edit self, office: TestClient, request: Request) {
  (first_day, size) = (request.start.day, request.party_size)
  expected = @best(0, first_day, request.nights, size).map(longest => Km(longest))
  match plan_for(office, request).outcome {
    :fits(chain) => {
      expect chain.days.map(day => day.distance).max() == expected
      expect chain.days.all(day => day.distance <= request.daily_limit)
      inns = chain.days.filter_map(day => @inn_ids.find(try day.inn_id)).map(inn => Int(inn))
      expect inns.size == request.nights
      for night, inn in inns { expect @has_room(inn, first_day + night, size) }
      @parties.push(Party { id: office.send(booking_of(chain)), size, first_day, inns })
    }
    :too_long(_) => expect expected is some(longest) and longest > request.daily_limit
    else => expect expected is none
  }
}

test "the server agrees with a plain model through a busy week" with scenarios {
  set_time_limit(2m)
  seed = each(1..=4)
  play(() => {
    office = signed_in("admin")
    set_length(office, 100)
    var rng = random.new(u64(seed))
    var model = Model { inn_ids: places.map(at => add_inn(office, "Inn", Km(at))) }
    for inn in 0..places.size {
      for day in 1..=last_day { model.offer(office, inn, day, rng.below(9)) }
    }

    for _ in 0..80 {
      match rng.below(12) {
        0..=2 => model.offer(office, rng.below(places.size), 1 + rng.below(last_day), rng.below(9))
        3 if not model.parties.is_empty() => {
          office.send(Server.tours.cancel(model.parties.remove(rng.below(model.parties.size)).id))
        }
        else => model.book(office, Request {
          party_size: 1 + rng.below(4),
          start: march(1 + rng.below(last_day - 2)),
          nights: 1 + rng.below(4),
          daily_limit: Km(30 + 5 * rng.below(12)),
        })
      }
    }

    expect model.parties.size >= 3
    for inn, id in model.inn_ids {
      for day in 1..=last_day {
        expect night_in_march(office, id, day).booked == model.booked(inn, day)
      }
    }
  })
}
