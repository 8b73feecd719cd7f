// A booked tour, which can be printed for the party.
import editing { Draft }
import icons { Icon }
import widgets/dialog
import widgets/toasts
import ../../src/tours { BookedTour, PartyDetails, Status }
import ./booking { PartyFields }
import ./history { History }
import ./itinerary_view { ItineraryView }
import ./layout { DialogButtons, Shell }
import ./words

view TourScreen(id: Text) at "/tours/{id}" in Shell {
  live booked = await Server.tours.one(id)
  var is_editing = false

  fn cancel() {
    detail =
      "Its beds are given up at every inn, and other agents can take them. This can't be undone."
    question = "Cancel the tour for {@booked.party.name}?"
    if await dialog.confirm(
      question,
      detail: detail,
      accept: "Cancel every night",
      decline: "Keep the tour",
      is_destructive: true,
    ) {
      await Server.tours.cancel(id)
      toasts.show("The tour is canceled, and its beds are free again.")
    }
  }

  <title>{@booked.party.name}</title>
  <header>
    <hgroup>
      <h1>{@booked.party.name} <StatusBadge status={@booked.status}/></h1>
      <p>{words.summary(@booked.itinerary.request)}</p>
    </hgroup>
    <div class="row actions">
      <button on.click={Window.print()}><Icon name={icons.printer}/>"Print"</button>
      <button on.click={@is_editing = true}><Icon name={icons.pencil}/>"Edit the party"</button>
      if @booked.may_change {
        <a class="button" href="/tours/{id}/change">
          <Icon name={icons.calendar_sync}/>"Change the tour"
        </a>
        <button class="ghost danger" on.click={await cancel()}>"Cancel the tour"</button>
      }
    </div>
  </header>
  <div class="stack roomy">
    <PartyFacts booked={@booked}/>
    <ItineraryView itinerary={@booked.itinerary}/>
    if not @booked.history.is_empty() { <History changes={@booked.history}/> }
  </div>
  if @is_editing {
    <PartyDialog
      id={id}
      party={@booked.party}
      may_change={@booked.may_change}
      on.close={@is_editing = false}
    />
  }
}

view PartyDialog(id: Text, party: PartyDetails, may_change: Bool, on.close) {
  var draft = Draft.of(party)

  <dialog.Dialog aria-label="The party" on.close={on.close()}>
    <h2>"The party"</h2>
    <form
      edits={edit @draft}
      key={id}
      on.submit={
        await Server.tours.edit_party(id, form)
        on.close()
      }
    >
      <PartyFields party={edit @draft}/>
      if may_change {
        <small class="muted">"For other dates or another size, use “Change the tour”."</small>
      }
      <DialogButtons on.cancel={on.close()}/>
    </form>
  </dialog.Dialog>
}

view PartyFacts(booked: BookedTour) {
  <ul class="facts">
    <li><Icon name={icons.user}/>"Booked by {booked.agent}"</li>
    if not booked.party.phone.is_blank() { <li><Icon name={icons.phone}/>{booked.party.phone}</li> }
    if not booked.party.note.is_blank() {
      <li><Icon name={icons.message_square}/>{booked.party.note}</li>
    }
  </ul>
}

table look_of(status: Status) -> (Str, Literal) {
  :upcoming    => ("Upcoming", "success")
  :on_the_road => ("On the road", "warning")
  :finished    => ("Finished", "muted")
  :canceled    => ("Canceled", "danger")
}

pub view StatusBadge(status: Status) {
  (label, tone) = look_of(status)

  <span class="badge {tone}">{label}</span>
}
