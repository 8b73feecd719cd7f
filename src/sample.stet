// A route to try the app with, which the organizer can load in place of describing their own. The
// towns are real, and the inns are made up.
import calls
import time { Date }
import server/backend { Tx, User }
import ../share/distance { Milestone }
import ./access
import ./calendar
import ./state { BedCount, Inn, Route, State }

data SampleInn { name: Text, town: Text, km: Milestone, beds: BedCount }

const sample_inns: List<SampleInn> = [
  SampleInn { name: "De Waegh", town: "Monnickendam", km: 21, beds: 10 },
  SampleInn { name: "Het Kaaspakhuis", town: "Edam", km: 33.5, beds: 14 },
  SampleInn { name: "De Gouden Hoorn", town: "Hoorn", km: 55, beds: 18 },
  SampleInn { name: "De Drie Haringen", town: "Enkhuizen", km: 78.5, beds: 16 },
  SampleInn { name: "Logement Radboud", town: "Medemblik", km: 101, beds: 12 },
  SampleInn { name: "De Sluiswachter", town: "Den Oever", km: 124, beds: 14 },
  SampleInn { name: "Het Blauwe Tegeltje", town: "Makkum", km: 162.5, beds: 16 },
  SampleInn { name: "De Elfstedenschaats", town: "Hindeloopen", km: 181, beds: 12 },
  SampleInn { name: "Het Vrouwtje", town: "Stavoren", km: 193.5, beds: 10 },
  SampleInn { name: "De Lemster Aak", town: "Lemmer", km: 226, beds: 18 },
  SampleInn { name: "Herberg Kolkzicht", town: "Blokzijl", km: 255.5, beds: 12 },
  SampleInn { name: "De Kogge", town: "Kampen", km: 284, beds: 20 },
  SampleInn { name: "Aan de Vischpoort", town: "Elburg", km: 306.5, beds: 12 },
  SampleInn { name: "De Botter", town: "Harderwijk", km: 330, beds: 16 },
  SampleInn { name: "De Oude Haven", town: "Spakenburg", km: 362, beds: 14 },
  SampleInn { name: "Het Bastion", town: "Naarden", km: 388.5, beds: 12 },
]

const sample_route = Route {
  name: "Round the Zuiderzee",
  start: "Amsterdam",
  finish: "Amsterdam",
  length: 414,
}

const days_with_beds = 180

export mutation load(user: User, edit db: State, edit tx: Tx) {
  access.permit(user, :manage)
  if db.route is not none {
    fail calls.invalid("There's a route already, so the sample wasn't loaded.")
  }

  db.route = sample_route
  dates = calendar.dates_from(calendar.today(tx.now), days_with_beds)
  for number, inn in sample_inns {
    id = tx.new_id()
    phone = "0555 0100{number.zero_pad(2)}"
    db.inns.insert(id, Inn { name: inn.name, town: inn.town, km: inn.km, phone })
    for date in dates { db.offers.put((id, date), beds_on(date, number, inn.beds)) }
  }
}

// Each inn is closed or half full now and then, so that the best chain differs from day to day.
fn beds_on(date: Date, inn_number: Int, usual: BedCount) -> BedCount {
  match (date.day_number() * 7 + inn_number * 5).floor_mod(17) {
    0 => 0
    1 | 9 => usual / 2
    else => usual
  }
}
