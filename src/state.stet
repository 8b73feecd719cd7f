// What the server saves, and the rules that it follows. Rows are held in memory, and each change is
// synced to a log on disk before the reply is sent.
import time { Date }
import server/members
import server/saved_state
import server/store
import ../share/distance { Milestone }
import ./calendar
import ./chains { Lodging, Puzzle }
import ./roles { Role }

// A form shows the message that follows each `where`.
pub type Name = Text
  where not it.is_blank() and it.char_count() <= 100, "Enter a name of up to 100 characters."

pub type Phone = Text where it.char_count() <= 40, "Enter a phone number of up to 40 characters."

pub type BedCount = Int where 0 <= it <= 999, "Enter a number of beds from 0 to 999."

// `start` and `finish` are the names of places.
pub data Route { name: Name, start: Name, finish: Name, length: Milestone }

pub data Inn { name: Name, town: Name, km: Milestone, phone: Phone = "", keeper_id: Text? = none }

pub type State {
  // By user id. Show these to others, and not email addresses.
  pub names: store.Table<Text, Name> = store.Table(),
  pub route: Route? = none,
  pub inns: store.Table<Text, Inn> = store.Table(),  // by id

  // By inn and date. This counts the booked beds too.
  pub offers: store.Table<(Text, Date), BedCount> = store.Table(),
}

pub State is store.Tables

pub const database = saved_state.Database<State>.new()

// Users sign in with an email address that they've shown is theirs. Their session is in a cookie.
pub const store_options: saved_state.Options = saved_state.Options {
  members: members.Options {
    token_transport: :cookie,
    names: :confirmed_emails,
    top_role: Role.organizer.rank(),  // so that an organizer who leaves can be removed by another
  },
}

// Inns at the same distance stay in the order that they were listed.
pub fn State.inns_in_order(self) -> List<(Text, Inn)> {
  @inns.all().to_list().sorted_by(((_, inn)) => inn.km)
}

pub fn State.beds_offered(self, inn_id: Str, date: Date) -> BedCount {
  @offers.get((inn_id, date)) else 0
}

pub fn State.beds_free(self, inn_id: Str, date: Date) -> Int { @beds_offered(inn_id, date) }

// Its inns are those of `inns_in_order`.
pub fn State.puzzle(self, route: Route, start: Date, nights: Size, party_size: Int) -> Puzzle {
  dates = calendar.dates_from(start, nights)
  inns = @inns_in_order().map(((id, inn)) => {
    Lodging { at: inn.km.units, free_beds: dates.map(date => @beds_free(id, date)) }
  })

  Puzzle { inns, finish: route.length.units, nights, party_size }
}

pub State is saved_state.Stored {
  keeps_members = true
  keeps_jobs = true
  staff_role = Role.organizer.rank()  // The lowest rank for an export that takes `Staff`.

  // This runs after every change, whichever mutation, job or sign-up made it. If a rule is broken,
  // nothing is saved. state.tests breaks each one on purpose.
  fn rules(before: State, after: State, edit tx: saved_state.Tx) {
    State { names, route, inns, offers } = after
    is_organizer = tx.role >= Role.organizer.rank()

    only_own_name = names.all_changes(before.names, (member_id, _, _) => member_id == tx.user_id)
    tx.guard_rule("only the organizer sets someone else's name", only_own_name or is_organizer)

    is_same_route = route == before.route and inns.all_changes(before.inns, (_, _, _) => false)
    kept_route =
      tx.keeps_rule("only the organizer changes the route", is_organizer or is_same_route)
    proved require kept_route

    only_own_beds = offers.all_changes(before.offers, ((inn_id, _), _, _) => {
      inns.get(inn_id)?.keeper_id == tx.user_id
    })

    kept_beds = tx.keeps_rule(
      "only its keeper or the organizer sets an inn's beds",
      is_organizer or only_own_beds,
    )
    proved require kept_beds

    today = calendar.today(tx.now)
    past_is_fixed = offers.all_changes(before.offers, ((inn_id, date), _, _) => {
      date >= today or not inns.has(inn_id)
    })

    tx.guard_rule("the beds of a past night can't be changed", past_is_fixed)
  }

  // These hold of all the rows, so a new release also tests them on the rows that it starts with.
  fn invariants(before: State, after: State, edit checks: saved_state.Checks) {
    State { route, inns, .. } = after

    length = route?.length else 0
    inns_are_on_route = if route == before.route {
      inns.all_new_values(before.inns, inn => inn.km, km => km < length)
    } else {
      inns.all().values().all(inn => inn.km < length)
    }

    checks.guard_rule("every inn lies between the start and the finish", inns_are_on_route)
  }
}
