// The chair's list of accounts, where people are invited and seated.
import editing { Draft }
import icons
import extra/data_table { DataTable, column }
import widgets/dialog { Dialog }
import widgets/toasts
import ../../src/delegations { Delegation }
import ../../src/people { Person, Place }
import ./layout { Field, FormButtons, IconButton, Masthead, Setup }

const columns = [
  column("name", "Name"),
  column("email", "Email"),
  column("place", "Seat", cell_class: "place", has_data: false),
  data_table.actions_column("Change", width: 170),
]

view PeopleScreen() at "/setup/people" in Setup {
  live everyone = await Server.people.list()
  live choices = await Server.delegations.list()
  live table = data_table.table(@everyone, person => copy person.id, columns, default_sort: "name")
  var is_inviting = false

  <Masthead title="People" lead="A delegate answers for the delegation that they're seated in.">
    <button class="primary" on.click={@is_inviting = true}>"Invite someone"</button>
  </Masthead>
  <DataTable table={@table} label="People">
    view cell(person, field) {
      match field {
        "name" => <PersonName person={person}/>
        "email" => "{person.email}"
        "place" => <PlaceName place={person.place} choices={@choices}/>
        else => if person.may_change { <PersonButtons person={person} choices={@choices}/> }
      }
    }
  </DataTable>
  if @is_inviting {
    <InviteDialog choices={@choices} on.close={@is_inviting = false}/>
  }
}

view PersonName(person: Person) {
  <span>"{person.name} "</span>
  if person.is_invited { <span class="badge">"Invited"</span> }
  if person.is_disabled { <span class="badge danger">"Disabled"</span> }
}

view PlaceName(place: Place, choices: List<Delegation>) {
  if place.role is :chair {
    <span class="badge primary">"Chair"</span>
  } else if choices.first_where(choice => choice.id == place.delegation_id) is some(delegation) {
    {delegation.name}
  } else {
    <span class="badge warning">"No seat"</span>
  }
}

view PersonButtons(person: Person, choices: List<Delegation>) {
  live verb = if person.is_disabled { "Enable" } else { "Disable" }
  var is_moving = false

  <IconButton label="Move {person.email}" icon={icons.armchair} on.click={@is_moving = true}/>
  <IconButton
    label="{@verb} {person.email}"
    icon={if person.is_disabled { icons.user_check } else { icons.user_x }}
    on.click={await Server.people.set_disabled(person.id, not person.is_disabled)}
  />
  if person.is_invited and not person.is_disabled {
    <IconButton
      label="Send a new link to {person.email}"
      icon={icons.mail}
      on.click={
        await Server.people.send_new_link(person.id)
        toasts.show("A new link is on its way.", kind: :success)
      }
    />
  }
  if person.is_invited {
    <IconButton
      label="Delete {person.email}"
      icon={icons.trash_2}
      on.click={await Server.people.withdraw(person.id)}
    />
  }
  if @is_moving {
    <MoveDialog person={person} choices={choices} on.close={@is_moving = false}/>
  }
}

view InviteDialog(choices: List<Delegation>, on.close) {
  var place = Draft.of(Place { role: :delegate })

  <Dialog aria-label="An invitation" on.close={on.close()}>
    <form
      edits={edit @place}
      key={1}
      on.submit={
        await Server.people.invite(form)
        form.reset()
        on.close()
      }
    >
      <h2>"An invitation"</h2>
      <Field label="Their name" name="name" required autocomplete="off" autofocus/>
      <Field label="Their email" name="email" type="email" required autocomplete="off"/>
      <PlaceFields place={edit @place} choices={choices}/>
      <FormButtons accept="Invite" on.cancel={on.close()}/>
    </form>
  </Dialog>
}

view MoveDialog(person: Person, choices: List<Delegation>, on.close) {
  var place = Draft.of(person.place)

  <Dialog aria-label="Seat {person.name}" on.close={on.close()}>
    <form
      edits={edit @place}
      key={person.id}
      on.submit={
        await Server.people.move(person.id, form)
        on.close()
      }
    >
      <hgroup>
        <h2>"Seat {person.name}"</h2>
        <p>"Check that {person.email} is really theirs, since anyone can choose a name."</p>
      </hgroup>
      <PlaceFields place={edit @place} choices={choices}/>
      <FormButtons accept="Save" on.cancel={on.close()}/>
    </form>
  </Dialog>
}

view PlaceFields(edit place: Draft<Place>, choices: List<Delegation>) {
  <label>
    "Role"
    <select value={edit @place.role}>
      <option value="delegate">"Delegate"</option>
      <option value="chair">"Chair"</option>
    </select>
  </label>
  if @place.role.value() is some(:chair) {
    <p class="alert warning">
      "A chair reads every delegation's answers, and can demote or disable any other chair, including you."
    </p>
  } else {
    <label>
      "Delegation"
      <select value={edit @place.delegation_id}>
        <option value="">"No seat"</option>
        for choice in choices { <option value={choice.id}>{choice.name}</option> }
      </select>
    </label>
  }
}
