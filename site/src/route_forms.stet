// The organizer's dialogs, which describe the route and add or edit an inn.
import calls
import editing { Draft }
import widgets/combobox
import widgets/dialog
import ../../src/inns { InnDetails, ListedInn }
import ../../src/people
import ../../src/route { RouteDetails }
import ./layout { DialogButtons, Field }

pub view RouteDialog(saved: RouteDetails?, on.close) {
  var draft = Draft.of(saved)

  <dialog.Dialog aria-label="The route" on.close={on.close()}>
    <h2>"The route"</h2>
    <form
      edits={edit @draft}
      key={1}
      on.submit={
        await Server.route.describe(form)
        on.close()
      }
    >
      <Field label="Name" value={edit @draft.name} required/>
      <div class="pair">
        <Field label="Starts in" value={edit @draft.start} required/>
        <Field label="Finishes in" value={edit @draft.finish} required/>
      </div>
      <Field label="Length in km" value={edit @draft.length} type="number" step="0.1" required/>
      <DialogButtons on.cancel={on.close()}/>
    </form>
  </dialog.Dialog>
}

pub view NewInnDialog(on.close) {
  var draft = Draft<InnDetails>.blank()

  <dialog.Dialog aria-label="A new inn" on.close={on.close()}>
    <h2>"A new inn"</h2>
    <form
      edits={edit @draft}
      key={1}
      on.submit={
        _ = await Server.inns.add(form)
        form.reset()
        on.close()
      }
    >
      <InnFields inn={edit @draft}/>
      <DialogButtons on.cancel={on.close()}/>
    </form>
  </dialog.Dialog>
}

pub view InnDialog(inn: ListedInn, on.close) {
  var draft = Draft.of(inn.details)
  live decision = calls.deciding_on(inn)
  live keeper =
    inn.details.keeper_id.map(id => combobox.Option { value: id, label: inn.keeper else "" })

  fn remove() {
    detail = "The beds that it offers are removed with it."
    if await dialog.confirm(
      "Remove {inn.details.name}?",
      detail: detail,
      accept: "Remove",
      is_destructive: true,
    ) {
      await Server.inns.remove(@decision.seen)
    }
  }

  <dialog.Dialog aria-label={inn.details.name} on.close={on.close()}>
    <h2>{inn.details.name}</h2>
    <form
      edits={edit @draft}
      key={inn.id}
      on.submit={
        await Server.inns.update(inn.id, form)
        on.close()
      }
    >
      <InnFields inn={edit @draft} keeper={@keeper}/>
      <DialogButtons on.cancel={on.close()}>
        <button type="button" class="ghost danger aside" on.click={await remove()}>
          "Remove this inn"
        </button>
      </DialogButtons>
    </form>
  </dialog.Dialog>
}

view InnFields(edit inn: Draft<InnDetails>, keeper: combobox.Option? = none) {
  live everyone = Server.people.list()
  live innkeepers = @everyone.map(accounts => {
    accounts
      .filter(person => person.role is :innkeeper and not person.is_disabled)
      .map(person => combobox.Option { value: person.id, label: "{person.name} ({person.email})" })
  })

  <div class="pair">
    <Field label="Name" value={edit @inn.name} required/>
    <Field label="Town" value={edit @inn.town} required/>
    <Field label="Km from the start" value={edit @inn.km} type="number" step="0.1" required/>
    <Field label="Phone" value={edit @inn.phone} type="tel"/>
  </div>
  <div>
    <label>
      "Innkeeper"
      <combobox.SelectField
        value={edit @inn.keeper_id}
        options={@innkeepers}
        saved={keeper}
        no_options="No innkeeper matches. Invite one on the People page."
      />
    </label>
    <small class="muted">"Without one, you enter this inn's beds yourself."</small>
  </div>
}
