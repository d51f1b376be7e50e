// The chair's list of the treaty's articles.
import calls
import editing { Draft }
import icons
import extra/data_table { DataTable, column }
import widgets/dialog { Dialog }
import ../../src/articles { Article }
import ./layout { Field, FormButtons, IconButton, Masthead, Setup }

const columns = [
  column("heading.number", "Article", sortable: false, width: 110),
  column("heading.title", "Title", sortable: false, cell_class: "wrap"),
  data_table.actions_column("Change", width: 130),
]

view ArticlesScreen() at "/setup/articles" in Setup {
  live treaty = await Server.articles.list()
  live table = data_table.table(@treaty, article => "{article.id}", columns)
  var is_adding = false

  <Masthead
    title="Articles"
    lead="Every delegation is asked about each of these, until you mark it as concluded."
  >
    <button class="primary" on.click={@is_adding = true}>"Add articles"</button>
  </Masthead>
  <DataTable
    table={@table}
    label="Articles"
    empty="Paste in the draft's table of contents to begin."
  >
    view cell(article, field) {
      match field {
        "heading.number" => "{article.heading.number}"
        "heading.title" => {
          <span>{article.heading.title}</span>
          if article.is_concluded { " " <span class="badge success">"Concluded"</span> }
        }
        else => <ArticleButtons article={article}/>
      }
    }
  </DataTable>
  if @is_adding { <AddDialog on.close={@is_adding = false}/> }
}

view ArticleButtons(article: Article) {
  live name = "Article {article.heading.number}"
  live decision = calls.deciding_on(article)
  var is_editing = false

  if article.is_concluded {
    <IconButton
      label="Reopen {@name}"
      icon={icons.rotate_ccw}
      on.click={await Server.articles.reopen(@decision.seen)}
    />
  }
  <IconButton label="Edit {@name}" icon={icons.pencil} on.click={@is_editing = true}/>
  <IconButton
    label="Remove {@name}"
    icon={icons.trash_2}
    on.click={
      detail = "Every delegation's answer on it will be deleted."
      if await dialog.confirm(
        "Remove {@name}?",
        detail: detail,
        accept: "Remove",
        is_destructive: true,
      ) {
        await Server.articles.remove(@decision.seen)
      }
    }
  />
  if @is_editing {
    <EditDialog article={article} on.close={@is_editing = false}/>
  }
}

view AddDialog(on.close) {
  <Dialog aria-label="New articles" on.close={on.close()}>
    <form
      on.submit={
        await Server.articles.add(form)
        form.reset()
        on.close()
      }
    >
      <h2>"New articles"</h2>
      <label>
        "One article on each line"
        <textarea
          name="lines"
          class="lines"
          placeholder="7 Catch limits\n7 bis Transfer of quotas"
          required
          autofocus
        ></textarea>
      </label>
      <FormButtons accept="Add" on.cancel={on.close()}/>
    </form>
  </Dialog>
}

view EditDialog(article: Article, on.close) {
  var draft = Draft.of(article.heading)

  <Dialog aria-label="Edit an article" on.close={on.close()}>
    <form
      edits={edit @draft}
      key={article.id}
      on.submit={
        await Server.articles.change(article.id, form)
        on.close()
      }
    >
      <h2>"Edit Article {article.heading.number}"</h2>
      <Field label="Number" value={edit @draft.number} required/>
      <Field label="Title" value={edit @draft.title} required autofocus/>
      <p class="muted">
        "The delegations' answers will stand. For a new subject, add a new article."
      </p>
      <FormButtons accept="Save" on.cancel={on.close()}/>
    </form>
  </Dialog>
}
