// Where the chair names the conference, and says where it meets.
import editing { Draft }
import text_search
import widgets/combobox
import widgets/toasts
import ../../src/conference
import ./layout { Field, Masthead, Setup }

view ConferenceScreen() at "/setup/conference" in Setup {
  live details = await Server.conference.details()
  live zones = await Server.conference.zones()
  var draft = Draft.of(@details)
  var search = ""
  live matches = @zones.filter(zone => text_search.contains(zone.replace("_", " "), @search))

  <Masthead
    title="Conference"
    lead="Its name heads each agenda, and its clocks decide when a day begins."
  />
  <form
    class="card short-form"
    edits={edit @draft}
    key={1}
    on.submit={
      await Server.conference.change(form)
      toasts.show("Saved", kind: :success)
    }
  >
    <Field label="Name" value={edit @draft.name} required/>
    <div>
      <label for="zone">"Time zone"</label>
      <combobox.SelectField
        id="zone"
        value={edit @draft.zone}
        options={@matches.map(option_for)}
        saved={@details.zone.map(option_for)}
        on.search={@search = value}
        required
      />
    </div>
    <footer><button class="primary">"Save"</button></footer>
  </form>
}

fn option_for(zone: Text) -> combobox.Option {
  combobox.Option { value: zone, label: zone.replace("_", " ") }
}
