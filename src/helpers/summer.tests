// A route with one booked tour, for the tests of changes, keepers and Arrivals.
import calls { ExportCall, Seen }
import server/scenarios { TestClient }
import ../../share/distance { Milestone }
import ../account { signed_in }
import ../beds { offer_beds }
import ../booking { best_chain }
import ../changes { change_tour, ChangePlan, confirming, plan_change }
import ../inns { find_inn, InnDetails }
import ../itinerary { Request }
import ../people { invited }
import ../route { set_length }
import ../tour { DailyLimit, NightCount, PartySize }
import ../tours { BookedTour, PartyDetails }
import ./dates { june }

pub data KeptInn { id: Text, keeper: TestClient, keeper_id: Text }

// It's June 1, on a route of 160 km. Molen and Brug offer 6 beds on every night of June, and Veer
// and Haven offer none. Ann has booked Visser at Molen on June 3 and at Brug on June 4.
pub data Summer {
  organizer: TestClient,
  ann: TestClient,
  molen: KeptInn,
  veer: KeptInn,
  brug: KeptInn,
  haven: KeptInn,
  visser: Text,
}

pub const vissers = PartyDetails { name: "Visser", phone: "06 1234", note: "One wheelchair" }

// With no arguments, these are the values that Visser was booked with.
pub fn wish(
  people: PartySize = 4,
  start: Int = 3,
  nights: NightCount = 2,
  limit: DailyLimit = 65,
) -> Request {
  Request { party_size: people, start: june(start), nights, daily_limit: limit }
}

pub fn set_up_summer() -> Summer {
  scenarios.move_clock(24h * 92)
  (organizer, (ann, _)) = (signed_in("admin"), invited("ann", :agent))
  set_length(organizer, 160)
  molen = kept_inn(organizer, "aad", "Molen", "Edam", 40, phone: "0299 111")
  veer = kept_inn(organizer, "vic", "Veer", "Hoorn", 50)
  brug = kept_inn(organizer, "bep", "Brug", "Makkum", 100, phone: "0515 222")
  haven = kept_inn(organizer, "hil", "Haven", "Pingjum", 105)
  molen.open()
  brug.open()
  visser = ann.send(Server.booking.book(Seen.of(best_chain(ann, wish())), vissers))
  Summer { organizer, ann, molen, veer, brug, haven, visser }
}

fn kept_inn(
  organizer: TestClient,
  keeper_name: Str,
  name: Str,
  town: Str,
  km: Milestone,
  phone: Str = "",
) -> KeptInn {
  (keeper, keeper_id) = invited(keeper_name, :innkeeper)
  id = organizer.send(Server.inns.add(InnDetails { name, town, km, phone, keeper_id }))
  KeptInn { id, keeper, keeper_id }
}

pub fn KeptInn.open(self) { offer_beds(@keeper, @id, june(1), june(30), 6) }

// Each inn and day of June that has beds booked, as in "Molen 3: 4".
pub fn Summer.booked(self) -> List<Text> {
  [@molen, @veer, @brug, @haven].flat_map(inn => {
    month = inn.keeper.send(Server.beds.month(inn.id, june(1).year_month()))
    month.nights
      .filter(night => night.booked > 0)
      .map(night => "{month.inn_name} {night.date.day}: {night.booked}")
  })
}

pub fn Summer.tour(self) -> BookedTour { @ann.send(Server.tours.one(@visser)) }

pub fn Summer.plan(self, request: Request) -> ChangePlan { plan_change(@ann, @visser, request) }

// Plans a change of Visser now, and returns the call that would confirm it.
pub fn Summer.proposal(self, request: Request) -> ExportCall<()> {
  confirming(@visser, @plan(request))
}

// Changes Visser, as Ann unless someone else is given, and waits for open pages to hear of it.
pub fn Summer.change(self, request: Request, by: TestClient? = none) {
  change_tour(by else @ann, @visser, request)
  scenarios.wait(3s)
}

pub fn Summer.remove(self, inn: KeptInn) {
  @organizer.send(Server.inns.remove(Seen.of(find_inn(@organizer, inn.id))))
}
