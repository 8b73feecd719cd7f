// Plays a busy week against the real server, in which several people offer beds, book, change,
// cancel, and gain and lose roles and inns. Each answer and each refusal is compared with a model
// that keeps its own count of beds and tries every chain. The model's distances are in hundreds of
// meters, and its days are those of March.
import calls { CallError, CallErrorKind, Seen }
import random
import time { Date }
import server/scenarios { TestClient, wait }
import ../share/distance { Km }
import ./account { signed_in }
import ./arrivals
import ./beds { offer_beds }
import ./changes { confirming, plan_change }
import ./helpers/dates { march }
import ./inns { add_inn, change_inn }
import ./itinerary { InnAddress, Itinerary, Night, Request }
import ./main { play }
import ./people { invited }
import ./planning { Plan, plan_for }
import ./roles { Role }
import ./route { set_length }
import ./state { BedCount }
import ./tours { PartyDetails }
import ./booking

// Out of order, with two inns in one place, and others that rounding would put in one place.
const places = [604, 153, 851, 398, 604, 302, 401]
const finish = 1003
const last_day = 9

data Person { client: TestClient, id: Text, name: Text, role: Role }

// `agent` is a person's number, and `inns` has an inn's number for each night. `earlier` has the
// party as it was before each of its changes, oldest first, with the person who made that change.
data Party {
  id: Text,
  agent: Int,
  size: Int,
  first_day: Int,
  inns: List<Int>,
  limit: Km,
  is_canceled: Bool = false,
  earlier: List<(Party, Int)> = [],
}

// The first person is the organizer. `keepers` has a person's number for each inn, which is the
// organizer's if it has no keeper.
data Model {
  people: List<Person>,
  inn_ids: List<Text> = [],
  keepers: List<Int> = [],
  offered: Map<(Int, Int), Int> = Map(),
  parties: List<Party> = [],
  today: Int = 1,
}

// ## What should happen

fn Party.inn_on(self, day: Int) -> Int? { @inns.get(day - @first_day) }

fn Party.place_after(self, day: Int) -> Int {
  if day < @first_day { return 0 }
  places[@inn_on(day) else return finish]
}

fn Party.ride_on(self, day: Int) -> Km { Km.units(@place_after(day) - @place_after(day - 1)) }

fn Party.sleeps_at(self, day: Int) -> arrivals.Place? {
  inn = try @inn_on(day)
  :inn(InnAddress { name: "Inn {inn}", town: "Inn {inn}town", phone: "0517 {inn}" })
}

fn Party.request(self) -> Request {
  Request { party_size: @size, start: march(@first_day), nights: @inns.size, daily_limit: @limit }
}

// The party as it was when it last had this night, which may be as it is now.
fn Party.last_at(self, inn: Int, day: Int) -> Party? {
  if @inn_on(day) == inn { return copy self }
  copy (try @earlier.last_where(((was, _)) => was.inn_on(day) == inn)).0
}

// Looks back for another size, for as long as the party has had this night.
fn Party.size_before(self, day: Int) -> Int? {
  for _, (was, _) in reverse @earlier {
    if was.inn_on(day) != @inn_on(day) { return none }
    if was.size != @size { return was.size }
  }

  none
}

// The days and inns of this party's nights that the other has too, or of those that it hasn't.
fn Party.nights(self, other: Party, are_shared: Bool) -> List<(Int, Text)> {
  var nights = List<(Int, Text)>()
  for night, inn in @inns {
    day = @first_day + night
    if (other.inn_on(day) == inn) == are_shared { nights.push((day, "Inn {inn}")) }
  }

  nights
}

fn listed(nights: [Night]) -> List<(Int, Text)> {
  nights.map(night => (Int(night.date.day), copy night.inn))
}

// Of the ways to change `was`, the best has the least of this.
fn Party.cost(self, was: Party) -> (Int, Int, Int) {
  days = List.filled_by(@inns.size + 1, night => @ride_on(@first_day + night).units)
  (days.max() else 0, @nights(was, are_shared: false).size, days.sum(day => day * day))
}

fn Model.booked(self, inn: Int, day: Int) -> Int {
  @parties
    .filter(party => party.inn_on(day) == inn and not party.is_canceled)
    .sum(party => party.size)
}

fn Model.has_room(self, inn: Int, day: Int, size: Int) -> Bool {
  @booked(inn, day) + size <= (@offered.get((inn, day)) else 0)
}

// The shortest longest day for a party that sets out from `place` on `day`.
fn Model.best(self, place: Int, day: Int, nights: Int, size: Int) -> Int? {
  if nights == 0 { return finish - place }
  var options = List<Int>()
  for inn, at in places {
    if at <= place or not @has_room(inn, day, size) { continue }
    options.push(max(at - place, @best(at, day + 1, nights - 1, size) else continue))
  }

  options.min()
}

// Every way to give the party this many more nights.
fn Model.every_chain(self, party: Party, nights: Int) -> List<Party> {
  if nights == 0 { return [copy party] }
  var chains = List<Party>()
  day = party.first_day + party.inns.size
  for inn, at in places {
    if at <= party.place_after(day - 1) or not @has_room(inn, day, party.size) { continue }
    chains.append(@every_chain(Party { ..party, inns: party.inns + [inn] }, nights - 1))
  }

  chains
}

fn Model.best_for(self, request: Request) -> Km? {
  Km.units(try @best(0, request.start.day, request.nights, request.party_size))
}

fn Model.fits(self, request: Request) -> Bool {
  @best_for(request) is some(longest) and longest <= request.daily_limit
}

fn Model.suggestions(self, request: Request) -> List<Request> {
  var starts = List<Request>(), lengths = List<Request>()
  for day in @today..=last_day { starts.push(Request { ..request, start: march(day) }) }
  for nights in reverse 1..=places.size { lengths.push(Request { ..request, nights }) }
  options: List<Request?> = [
    starts.filter(other => other.start < request.start and @fits(other)).pop(),
    starts.filter(other => other.start > request.start and @fits(other)).reversed().pop(),
    lengths
      .filter(other => @fits(other))
      .sorted_by(other => (other.nights - request.nights).abs())
      .reversed()
      .pop(),
    @best_for(request).map(longest => Request { ..request, daily_limit: longest }),
  ]

  options.filter_map(option => option)
}

fn Model.hosts(self, who: Int, inn: Int) -> Bool {
  who == 0 or (@people[who].role is :innkeeper and @keepers[inn] == who)
}

fn Model.handles(self, who: Int, party: Party) -> Bool {
  who == 0 or (@people[who].role is :agent and party.agent == who)
}

// The kind of refusal that someone gets for an inn or a tour that isn't theirs.
fn Model.refusal(self, who: Int, needed: Role) -> CallErrorKind {
  if @people[who].role == needed { :not_found } else { :forbidden }
}

// ## What people do

fn Model.offer(edit self, who: Int, inn: Int, day: Int, beds: BedCount) {
  refusal =
    refusal_of(() => offer_beds(@people[who].client, @inn_ids[inn], march(day), march(day), beds))
  if not @hosts(who, inn) {
    expect refusal == @refusal(who, :innkeeper)
  } else if day < @today or beds < @booked(inn, day) {
    expect refusal is some(:invalid)
  } else {
    expect refusal is none
    @offered[(inn, day)] = beds
  }
}

fn Model.plan(edit self, who: Int, request: Request) {
  agent = copy @people[who]
  if agent.role is :newcomer | :innkeeper {
    expect plan_for(agent.client, request) fails e and e.kind is :forbidden
    return
  }

  plan = plan_for(agent.client, request)
  @compare_plan(request, plan)
  if plan.outcome is :fits(chain) { @book(who, chain) }
}

fn Model.compare_plan(self, request: Request, plan: Plan) {
  if request.start.day < @today {
    expect plan.outcome is :closed_date
    return
  }

  expect (plan.outcome is :fits(_)) == @fits(request)
  expect plan.alternatives == if @fits(request) { [] } else { @suggestions(request) }
  match plan.outcome {
    :fits(chain) | :too_long(chain) =>
      expect chain.days.map(day => day.distance).max() == @best_for(request)
    else => expect @best_for(request) is none
  }
}

fn Model.inns_of(self, chain: Itinerary) -> List<Int> {
  chain.days.filter_map(day => @inn_ids.find(try day.inn_id)).map(inn => Int(inn))
}

fn Model.book(edit self, who: Int, chain: Itinerary) {
  (first_day, size, number) = (chain.request.start.day, chain.request.party_size, @parties.size)
  inns = @inns_of(chain)
  expect inns.size == chain.request.nights
  for night, inn in inns { expect @has_room(inn, first_day + night, size) }

  details = PartyDetails { name: "Party {number}", phone: "06 {number}", note: "Diet {number}" }
  id = @people[who].client.send(Server.booking.book(Seen.of(chain), details))
  party = Party { id, agent: who, size, first_day, inns, limit: chain.request.daily_limit }
  for night, day in chain.days {
    expect day.date == march(first_day + night) and day.distance == party.ride_on(first_day + night)
  }

  @parties.push(party)
}

fn Model.change(edit self, who: Int, number: Int, request: Request) {
  (was, client) = (copy @parties[number], copy @people[who].client)
  if not @handles(who, was) {
    expect plan_change(client, was.id, request) fails e and e.kind == @refusal(who, :agent)
    return
  } else if was.is_canceled or was.first_day < @today {
    expect plan_change(client, was.id, request) fails e and e.kind is :forbidden
    return
  }

  // It's planned as if the party had canceled first.
  var emptied = copy self
  emptied.parties[number].is_canceled = true
  shown = plan_change(client, was.id, request)
  emptied.compare_plan(request, shown.plan)
  :fits(chain) = shown.plan.outcome else return

  (size, first_day, limit) = (request.party_size, request.start.day, request.daily_limit)
  party = Party { ..was, size, first_day, limit, inns: @inns_of(chain) }
  rivals = emptied.every_chain(Party { ..party, inns: [] }, request.nights)
  expect rivals.has(party) and party.cost(was) == rivals.map(rival => rival.cost(was)).min()
  expect shown.nights.map(nights => listed(nights.kept)) == party.nights(was, are_shared: true)
  expect shown.changes_nothing == (party == was)

  refusal = refusal_of(() => client.send(confirming(was.id, shown)))
  if party == was {
    expect refusal is some(:invalid)
  } else {
    expect refusal is none
    @parties[number] = Party {
      ..party,
      earlier: was.earlier + [(Party { ..was, earlier: [] }, who)],
    }
  }

  @compare_history(@parties[number])
}

fn Model.cancel(edit self, who: Int, number: Int) {
  party = copy @parties[number]
  refusal = refusal_of(() => @people[who].client.send(Server.tours.cancel(party.id)))
  if not @handles(who, party) {
    expect refusal == @refusal(who, :agent)
  } else if party.first_day < @today and not party.is_canceled {
    expect refusal is some(:invalid)
  } else {
    expect refusal is none
    @parties[number].is_canceled = true
  }
}

fn Model.set_role(edit self, who: Int, role: Role) {
  left = @people[0].client.send(Server.people.set_role(@people[who].id, role))
  @people[who].role = role
  if role is :innkeeper { expect left.is_empty() } else { @lose_inns(who, left) }
}

// While they're disabled, the organizer tries to give them an inn.
fn Model.disable_and_enable(edit self, who: Int, inn: Int) {
  (office, id) = (copy @people[0].client, copy @people[who].id)
  @lose_inns(who, office.send(Server.people.set_disabled(id, true)))
  expect change_inn(office, @inn_ids[inn], details => details.keeper_id = id) fails e
    and e.kind is :invalid
  expect office.send(Server.people.set_disabled(id, false)).is_empty()
  @people[who].client = signed_in(@people[who].name)
}

// `left` has the inns that the organizer was told of.
fn Model.lose_inns(edit self, who: Int, left: [Text]) {
  var lost = List<Text>()
  for inn in 0..places.size {
    if @keepers[inn] != who { continue }
    @keepers[inn] = 0
    lost.push("Inn {inn}")
  }

  expect left.sorted() == lost
}

fn Model.set_keeper(edit self, inn: Int, who: Int) {
  refusal = refusal_of(() => {
    change_inn(@people[0].client, @inn_ids[inn], details => details.keeper_id = @people[who].id)
  })

  if @people[who].role is :innkeeper {
    expect refusal is none
    @keepers[inn] = who
  } else {
    expect refusal is some(:invalid)
  }
}

fn refusal_of(call: fn() fails CallError) -> CallErrorKind? {
  call() catch e { return e.kind }
  none
}

// ## What people see

// The two weeks end on `last`, so that some guests come after them.
fn Model.compare_arrivals(self, who: Int, last: Int, only: Int?) {
  (person, first) = (@people[who], march(last).plus_days(-13))
  asking = Server.arrivals.fortnight(first, only.map(inn => copy @inn_ids[inn]))
  if person.role is :newcomer | :agent or (only is some(chosen) and not @hosts(who, chosen)) {
    expect person.client.send(asking) fails e and e.kind == @refusal(who, :innkeeper)
    return
  }

  var evenings = List<arrivals.Evening>(), next: Date? = none
  for day in 1..=last_day {
    evening = @evening(who, day, only)
    if day <= last and not evening.arrivals.is_empty() { evenings.push(evening) }
    if day > last and evening.guests > 0 and next is none { next = march(day) }
  }

  var sent = person.client.send(asking)
  for edit evening in sent.evenings {
    evening.arrivals.sort_by(arrival => (arrival.tour_id[..], arrival.inn[..]))
  }

  expect sent.evenings == evenings and sent.next == next
}

// The arrivals are in the order that they were booked, and then by inn.
fn Model.evening(self, who: Int, day: Int, only: Int?) -> arrivals.Evening {
  var evening = arrivals.Evening { date: march(day), guests: 0, arrivals: [] }
  for number, party in @parties {
    for inn in 0..places.size {
      if not @hosts(who, inn) or (only else inn) != inn { continue }
      listed_as = party.last_at(inn, day) else continue
      is_canceled = party.is_canceled or party.inn_on(day) != inn
      if not is_canceled { evening.guests += party.size }
      is_finished = @today > party.first_day + party.inns.size
      is_withheld = is_canceled or (is_finished and who != 0)
      evening.arrivals.push(arrivals.Arrival {
        tour_id: party.id,
        inn_id: @inn_ids[inn],
        inn: "Inn {inn}",
        party: "Party {number}",
        party_size: listed_as.size,
        size_before: if is_canceled { none } else { party.size_before(day) },
        ride: listed_as.ride_on(day),
        from: if is_canceled { none } else { party.sleeps_at(day - 1) else :start("Amsterdam") },
        next: if is_canceled { none } else { party.sleeps_at(day + 1) else :finish("Harlingen") },
        agent: @people[party.agent].name,
        phone: if is_withheld { "" } else { "06 {number}" },
        note: if is_withheld { "" } else { "Diet {number}" },
        is_canceled,
      })
    }
  }

  evening
}

fn Model.compare_history(self, party: Party) {
  history = @people[0].client.send(Server.tours.one(party.id)).history.reversed()
  expect history.size == party.earlier.size
  for index, (before, who) in party.earlier {
    (sent, after) = (history[index], party.earlier.get(index + 1)?.0 else party)
    expect sent.by == @people[who].name
    expect sent.before == before.request() and sent.after == after.request()
    expect listed(sent.nights.given_up) == before.nights(after, are_shared: false)
    expect listed(sent.nights.gained) == after.nights(before, are_shared: false)
  }
}

fn Model.compare_tours(self, who: Int) {
  person = @people[who]
  if person.role is :newcomer | :innkeeper {
    expect person.client.send(Server.tours.list(:current)) fails e and e.kind is :forbidden
    return
  }

  listed =
    person.client.send(Server.tours.list(:current)) + person.client.send(Server.tours.list(:past))
  expect listed.map(tour => (copy tour.id, tour.status is :canceled)).sorted()
    == @parties
      .filter(party => @handles(who, party))
      .map(party => (copy party.id, party.is_canceled))
}

fn Model.compare_keepers(self) {
  for listed in @people[0].client.send(Server.inns.list()) {
    who = @keepers[@inn_ids.find(listed.id) else panic("not added")]
    expect listed.keeper == if who == 0 { none } else { some(copy @people[who].name) }
  }
}

fn Model.compare_beds(self) {
  shown = @people[0].client.send(Server.beds.occupancy(march(1))).inns
  for inn, id in @inn_ids {
    listed = shown.first_where(it => it.id == id) else panic("not listed")
    for night in listed.nights {
      expect night.offered == (@offered.get((inn, night.date.day)) else 0)
      expect night.booked == @booked(inn, night.date.day) and night.booked <= night.offered
    }
  }
}

// ## The week

fn set_up_week(edit rng: random.Rng) -> Model {
  office = signed_in("admin")
  set_length(office, Km.units(finish))
  var model = Model {
    people: [Person { client: copy office, id: "", name: "Organizer", role: :organizer }],
  }

  for (name, role) in staff {
    (client, id) = invited(name, role)
    model.people.push(Person { client, id, name, role })
  }

  for inn, at in places {
    keeper = 1 + inn % 2
    model.inn_ids.push(
      add_inn(office, "Inn {inn}", Km.units(at), keeper_id: model.people[keeper].id)
    )
    change_inn(office, model.inn_ids[inn], details => details.phone = "0517 {inn}")
    model.keepers.push(keeper)
    for day in 1..=last_day { model.offer(keeper, inn, day, rng.below(9)) }
  }

  model
}

const staff: List<(Text, Role)> = [
  ("kees", :innkeeper), ("tess", :innkeeper), ("ann", :agent), ("bo", :agent),
]

// Half of the limits are right at the best chain's longest day, or a hundred meters under it.
fn Model.draw_request(self, edit rng: random.Rng) -> Request {
  request = Request {
    party_size: 1 + rng.below(4),
    start: march(1 + rng.below(last_day - 1)),
    nights: 1 + rng.below(4),
    daily_limit: Km.units(300 + rng.below(600)),
  }

  if rng.below(2) == 0 { return request }
  best = @best_for(request) else return request
  Request { ..request, daily_limit: best - Km.units(rng.below(2)) }
}

// Each of the party's values usually stays as it is, so that some nights can be kept.
fn Model.draw_change(self, party: Party, edit rng: random.Rng) -> Request {
  (own, other) = (party.request(), @draw_request(edit rng))
  Request {
    party_size: if rng.below(2) == 0 { other.party_size } else { own.party_size },
    start: if rng.below(4) == 0 { other.start } else { own.start },
    nights: if rng.below(4) == 0 { other.nights } else { own.nights },
    daily_limit: if rng.below(4) == 0 { other.daily_limit } else { own.daily_limit },
  }
}

// Usually the person whose job it is acts, and now and then anyone at all.
fn Model.take_step(edit self, edit rng: random.Rng) {
  (anyone, inn) = (rng.below(@people.size), rng.below(places.size))
  stranger: Int? = if rng.below(3) == 0 { anyone } else { none }
  match rng.below(30) {
    0..=2 => @offer(stranger else @keepers[inn], inn, 1 + rng.below(last_day), rng.below(9))
    3 | 4 if not @parties.is_empty() => {
      number = rng.below(@parties.size)
      @cancel(stranger else @parties[number].agent, number)
    }
    5 | 6 if anyone > 0 => {
      usual = staff[anyone - 1].1
      other = [Role.newcomer, Role.innkeeper, Role.agent][rng.below(3)]
      @set_role(anyone, if @people[anyone].role == usual { other } else { usual })
    }
    7..=9 => @set_keeper(inn, stranger else (1 + rng.below(2)))
    10 if anyone > 0 => @disable_and_enable(anyone, inn)
    20.. if not @parties.is_empty() => {
      number = rng.below(@parties.size)
      request = @draw_change(@parties[number], edit rng)
      @change(stranger else @parties[number].agent, number, request)
    }
    else => @plan(stranger else (3 + rng.below(2)), @draw_request(edit rng))
  }
}

test "the server agrees with a plain model through a busy week" with scenarios {
  set_time_limit(3m)
  seed = each(1..=6)
  play(() => {
    var rng = random.new(u64(seed))
    var model = set_up_week(edit rng)
    for step in 1..=240 {
      model.take_step(edit rng)
      who = rng.below(model.people.size)
      only: Int? = if rng.below(3) == 0 { rng.below(places.size) } else { none }
      model.compare_arrivals(who, 1 + rng.below(last_day), only)
      model.compare_tours(who)
      model.compare_keepers()
      if step % 60 == 0 {
        model.compare_beds()
        wait(24h)
        model.today += 1
      }
    }

    // Then the tours finish, one after another.
    while model.today <= last_day + 1 {
      wait(24h)
      model.today += 1
      for who in 0..model.people.size { model.compare_arrivals(who, last_day, none) }
    }

    expect model.parties.count(party => not party.is_canceled) >= 3
    expect model.parties.sum(party => party.earlier.size) >= 3
  })
}
