// A route to try the app with, which the organizer can load in place of describing their own. The
// towns are real, and the inns and the parties are made up.
import calls
import time { Date }
import server/backend { Tx, User }
import ../share/distance { Milestone }
import ./access
import ./beds
import ./booking
import ./calendar
import ./itinerary { Request }
import ./planning
import ./promises
import ./state { BedCount, Inn, Party, Route, State }
import ./tour { NightCount, PartySize }

data SampleInn { name: Text, town: Text, km: Milestone, beds: BedCount }

const sample_inns: List<SampleInn> = [
  SampleInn { name: "De Waegh", town: "Monnickendam", km: 21, beds: 14 },
  SampleInn { name: "Het Kaaspakhuis", town: "Edam", km: 33.5, beds: 18 },
  SampleInn { name: "De Gouden Hoorn", town: "Hoorn", km: 55, beds: 22 },
  SampleInn { name: "De Drie Haringen", town: "Enkhuizen", km: 78.5, beds: 20 },
  SampleInn { name: "Logement Radboud", town: "Medemblik", km: 101, beds: 16 },
  SampleInn { name: "De Sluiswachter", town: "Den Oever", km: 124, beds: 18 },
  SampleInn { name: "Het Blauwe Tegeltje", town: "Makkum", km: 162.5, beds: 20 },
  SampleInn { name: "De Elfstedenschaats", town: "Hindeloopen", km: 181, beds: 16 },
  SampleInn { name: "Het Vrouwtje", town: "Stavoren", km: 193.5, beds: 14 },
  SampleInn { name: "De Lemster Aak", town: "Lemmer", km: 226, beds: 22 },
  SampleInn { name: "Herberg Kolkzicht", town: "Blokzijl", km: 255.5, beds: 16 },
  SampleInn { name: "De Kogge", town: "Kampen", km: 284, beds: 24 },
  SampleInn { name: "Aan de Vischpoort", town: "Elburg", km: 306.5, beds: 16 },
  SampleInn { name: "De Botter", town: "Harderwijk", km: 330, beds: 20 },
  SampleInn { name: "De Oude Haven", town: "Spakenburg", km: 362, beds: 18 },
  SampleInn { name: "Het Bastion", town: "Naarden", km: 388.5, beds: 16 },
]

const sample_route = Route {
  name: "Round the Zuiderzee",
  start: "Amsterdam",
  finish: "Amsterdam",
  length: 414,
}

const days_with_beds = 180

// Each tour starts `days_ahead` of the day that the sample is loaded.
data SampleTour {
  party: Text,
  size: PartySize,
  days_ahead: Int,
  nights: NightCount,
  note: Text = "",
}

const sample_tours: List<SampleTour> = [
  SampleTour {
    party: "De Vries family",
    size: 5,
    days_ahead: 0,
    nights: 8,
    note: "Three children, one on a tag-along.",
  },
  SampleTour {
    party: "Toerclub De Tegenwind",
    size: 9,
    days_ahead: 0,
    nights: 6,
    note: "Breakfast at seven, please.",
  },
  SampleTour {
    party: "Anke and Jonas Brandt",
    size: 2,
    days_ahead: 1,
    nights: 6,
    note: "Two e-bikes to charge.",
  },
  SampleTour {
    party: "Leeds Wheelers",
    size: 8,
    days_ahead: 3,
    nights: 6,
    note: "Three vegetarians.",
  },
  SampleTour { party: "Peeters and friends", size: 6, days_ahead: 5, nights: 7 },
  SampleTour { party: "Utrecht rowing alumni", size: 7, days_ahead: 8, nights: 6 },
]

export mutation load(user: User, edit db: State, edit tx: Tx) {
  access.permit(user, :manage)
  if db.route is not none {
    fail calls.invalid("There's a route already, so the sample wasn't loaded.")
  }

  db.route = sample_route
  today = calendar.today(tx.now)
  dates = calendar.dates_from(today, days_with_beds)
  for number, inn in sample_inns {
    invariant promises.keeps_all_beds(old db, db)
    invariant every key: (Text, Date) {
      key.1 >= today or db.offers.row(key) == (old db).offers.row(key)
    }

    invariant every other: Text {
      (old db).inns.row(other) is none or db.inns.row(other) == (old db).inns.row(other)
    }

    id = tx.new_id()
    phone = "0555 0100{number.zero_pad(2)}"
    db.inns.insert(id, Inn { name: inn.name, town: inn.town, km: inn.km, phone })
    for date in dates {
      invariant every key: (Text, Date) {
        key.1 >= today or db.offers.row(key) == (old db).offers.row(key)
      }

      beds.offer(edit db, id, date, beds_on(date, number, inn.beds))
    }
  }

  for number, wanted in sample_tours {
    invariant every id: Text {
      (old db).tours.row(id) is none or identical(db.tours.row(id), (old db).tours.row(id))
    }

    book(edit db, edit tx, number, wanted)
  }
}

// Skips a party that the beds have no chain for, which depends on the day.
fn book(edit db: State, edit tx: Tx, number: Int, wanted: SampleTour) {
  proved require db.route == sample_route

  today = calendar.today(tx.now)
  start = calendar.days_after(today, wanted.days_ahead)
  request = Request { party_size: wanted.size, start, nights: wanted.nights, daily_limit: 90 }
  best = planning.chain_to_save(db, today, request, own: none) else return
  party = Party { name: wanted.party, phone: "06 5550 01{number.zero_pad(2)}", note: wanted.note }
  _ = booking.save(edit db, edit tx, request, best.route, best.stops, party)
}

// Each inn is closed or half full now and then, so that the best chain differs from day to day.
fn beds_on(date: Date, inn_number: Int, usual: BedCount) -> BedCount {
  match (date.day_number() * 7 + inn_number * 5).floor_mod(17) {
    0 => 0
    1 | 9 => usual / 2
    else => usual
  }
}
