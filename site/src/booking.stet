// Booking the chain that the planner has found.
import calls
import editing { Draft }
import router
import widgets/dialog
import widgets/toasts
import ../../share/distance { in_km }
import ../../src/booking
import ../../src/itinerary { Itinerary }
import ../../src/tours { PartyDetails }
import ./chain_fits { ChainFits }
import ./layout { DialogButtons, Field }
import ./ride_chart { longest_day }
import ./words

// If the chain changes while it's shown, the next press is stopped, so that nobody books inns that
// they haven't seen.
pub view BookingOffer(chain: Itinerary) {
  live decision = calls.deciding_on(chain)
  var is_booking = false

  <ChainFits request={chain.request}>
    <button class="primary" on.click={@is_booking = true}>"Book this chain"</button>
  </ChainFits>
  if @is_booking {
    <BookingDialog chain={chain} seen={@decision.seen} on.close={@is_booking = false}/>
  }
}

view BookingDialog(chain: Itinerary, seen: calls.Seen<Itinerary>, on.close) {
  var draft = Draft<PartyDetails>.blank()

  <dialog.Dialog aria-label="Booking" on.close={on.close()}>
    <hgroup>
      <h2>"Who is riding?"</h2>
      <p>{words.summary(chain.request)}</p>
    </hgroup>
    <p class="chain">
      "{chain.days.filter_map(day => day.inn).join(" → ")}. The longest day is {in_km(longest_day(chain))}."
    </p>
    <form
      edits={edit @draft}
      key={1}
      on.submit={
        id = await Server.booking.book(seen, form)
        form.reset()
        toasts.show("Every night is booked.", kind: :success)
        router.push("/tours/{id}")
      }
    >
      <PartyFields party={edit @draft}/>
      <DialogButtons save="Book {words.nights(chain.request.nights)}" on.cancel={on.close()}/>
    </form>
  </dialog.Dialog>
}

pub view PartyFields(edit party: Draft<PartyDetails>) {
  <div class="pair">
    <Field label="Party name" value={edit @party.name} required autocomplete="off"/>
    <Field label="Phone on the road" value={edit @party.phone} type="tel" autocomplete="off"/>
  </div>
  <div>
    <label>
      "Note for the inns"
      <textarea
        value={edit @party.note}
        placeholder="Diets, e-bikes to charge, a late arrival"
      ></textarea>
    </label>
  </div>
}
