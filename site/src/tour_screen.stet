// A booked tour, which can be printed for the party.
import icons { Icon }
import ../../src/tours { BookedTour, Status }
import ./itinerary_view { ItineraryView }
import ./layout { Shell }
import ./words

view TourScreen(id: Text) at "/tours/{id}" in Shell {
  live booked = await Server.tours.one(id)

  <title>{@booked.party.name}</title>
  <header>
    <hgroup>
      <h1>{@booked.party.name} <StatusBadge status={@booked.status}/></h1>
      <p>{words.summary(@booked.itinerary.request)}</p>
    </hgroup>
  </header>
  <PartyFacts booked={@booked}/>
  <ItineraryView itinerary={@booked.itinerary}/>
}

view PartyFacts(booked: BookedTour) {
  <ul class="facts">
    <li><Icon name={icons.user}/>"Booked by {booked.agent}"</li>
    if not booked.party.phone.is_blank() { <li><Icon name={icons.phone}/>{booked.party.phone}</li> }
    if not booked.party.note.is_blank() {
      <li><Icon name={icons.message_square}/>{booked.party.note}</li>
    }
  </ul>
}

table look_of(status: Status) -> (Str, Literal) {
  :upcoming => ("Upcoming", "success")
  :riding   => ("On the road", "warning")
  :finished => ("Finished", "muted")
  :canceled => ("Canceled", "danger")
}

pub view StatusBadge(status: Status) {
  (label, tone) = look_of(status)

  <span class="badge {tone}">{label}</span>
}
