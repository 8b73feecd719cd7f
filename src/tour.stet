// What a party asks for, and the chain of inns that answers it.
import ../share/distance { Km, Milestone }
import ./state { Name }

pub type PartySize = Int where 1 <= it <= 60, "A party has 1 to 60 people."
pub type NightCount = Int where 1 <= it <= 21, "A tour has 1 to 21 nights."
pub type DailyLimit = Km where 1 <= it <= 10_000, "Enter a daily limit from 1 to 10,000 km."

// A night at an inn. This is a copy, so that a past tour still reads right when the inn has gone.
pub data Stop { inn_id: Text, inn: Name, town: Name, km: Milestone }

// Returns each day's distance. There's one more day than there are stops.
pub fn day_lengths(stops: [Stop], finish: Km) -> List<Km> {
  claim result.size == stops.size + 1

  var lengths = List<Km>(), place: Km = 0
  for stop in stops {
    lengths.push(stop.km - place)
    place = stop.km
  }

  lengths.push(finish - place)
  lengths
}
