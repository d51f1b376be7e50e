// Where the chair names the conference, and says where it meets.
import editing { Draft }
import locale
import text_search
import time { Date }
import widgets/combobox
import widgets/dialog
import widgets/toasts
import ../../src/conference
import ./layout { Field, Masthead, Setup }

view ConferenceScreen() at "/setup/conference" in Setup {
  live details = await Server.conference.details()
  live zones = await Server.conference.zones()
  var draft = Draft.of(@details)
  var search = ""
  live matches = @zones.filter(zone => text_search.contains(zone.replace("_", " "), @search))

  <Masthead
    title="Conference"
    lead="Its name heads each agenda, and its clocks decide when a day begins."
  />
  <form
    class="card short-form"
    edits={edit @draft}
    key={1}
    on.submit={
      var agreed = List<Date>()
      loop {
        await Server.conference.change(agreed, form) catch error {
          if error.code != "unconfirmed" { fail error }
          agreed = await Server.conference.days_fixed_by(@draft.zone.value())
          if not agreed.is_empty() and not await agrees_to_fix(agreed) { return }
          continue
        }

        break
      }

      toasts.show("Saved", kind: :success)
    }
  >
    <Field label="Name" value={edit @draft.name} required/>
    <div>
      <label for="zone">"Time zone"</label>
      <combobox.SelectField
        id="zone"
        value={edit @draft.zone}
        options={@matches.map(option_for)}
        saved={@details.zone.map(option_for)}
        on.search={@search = value}
        required
      />
    </div>
    <footer><button class="primary">"Save"</button></footer>
  </form>
}

fn agrees_to_fix(days: List<Date>) -> Bool {
  (agendas, they) = if days.size == 1 { ("the agenda", "it") } else { ("the agendas", "they") }
  named = locale.list(days.map(day => locale.date(day, :full)))
  await dialog.confirm(
    "Change the time zone, and fix {agendas} for {named}?",
    detail: "It's already a later day in that zone, so {they} could no longer be revised or withdrawn. This can't be undone, even by changing the zone back.",
    accept: "Change the zone",
    is_destructive: true,
  )
}

fn option_for(zone: Text) -> combobox.Option {
  combobox.Option { value: zone, label: zone.replace("_", " ") }
}
