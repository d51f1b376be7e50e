// The chair's list of delegations.
import calls
import editing { Draft }
import icons
import extra/data_table { DataTable, column }
import widgets/dialog { Dialog }
import ../../src/delegations { Delegation }
import ./layout { Field, FormButtons, IconButton, Masthead, Setup }

const columns = [column("name", "Delegation"), data_table.actions_column("Change", width: 96)]

view DelegationsScreen() at "/setup/delegations" in Setup {
  live everyone = await Server.delegations.list()
  live table = data_table.table(@everyone, delegation => copy delegation.id, columns)
  var is_adding = false

  <Masthead
    title="Delegations"
    lead="Nothing has a date until all of these have answered on it, apart from any that are absent."
  >
    <button class="primary" on.click={@is_adding = true}>"Add delegations"</button>
  </Masthead>
  <DataTable table={@table} label="Delegations" empty="Add the delegations that are taking part.">
    view cell(delegation, field) {
      match field {
        "actions" => <DelegationButtons delegation={delegation}/>
        else => "{@table.cell_text(delegation, field)}"
      }
    }
  </DataTable>
  if @is_adding { <AddDialog on.close={@is_adding = false}/> }
}

view DelegationButtons(delegation: Delegation) {
  live decision = calls.deciding_on(delegation)
  var is_renaming = false

  <IconButton label="Rename {delegation.name}" icon={icons.pencil} on.click={@is_renaming = true}/>
  <IconButton
    label="Remove {delegation.name}"
    icon={icons.trash_2}
    on.click={
      detail = "Its answers will be deleted, and its delegates will lose their seats."
      if await dialog.confirm(
        "Remove {delegation.name}?",
        detail: detail,
        accept: "Remove",
        is_destructive: true,
      ) {
        await Server.delegations.remove(@decision.seen)
      }
    }
  />
  if @is_renaming {
    <RenameDialog delegation={delegation} on.close={@is_renaming = false}/>
  }
}

view AddDialog(on.close) {
  <Dialog aria-label="New delegations" on.close={on.close()}>
    <form
      on.submit={
        await Server.delegations.add(form)
        form.reset()
        on.close()
      }
    >
      <h2>"New delegations"</h2>
      <label>
        "One delegation on each line"
        <textarea
          name="lines"
          class="lines"
          placeholder="Chile\nIceland"
          required
          autofocus
        ></textarea>
      </label>
      <p class="muted">"Every bundle will be undated until the newcomers have answered on it."</p>
      <FormButtons accept="Add" on.cancel={on.close()}/>
    </form>
  </Dialog>
}

view RenameDialog(delegation: Delegation, on.close) {
  var draft = Draft.of(delegation.name)

  <Dialog aria-label="Rename a delegation" on.close={on.close()}>
    <form
      edits={edit @draft}
      key={delegation.id}
      on.submit={
        await Server.delegations.rename(delegation.id, form)
        on.close()
      }
    >
      <h2>"Rename {delegation.name}"</h2>
      <Field label="Name" value={edit @draft} required autofocus/>
      <FormButtons accept="Save" on.cancel={on.close()}/>
    </form>
  </Dialog>
}
