// Where the chair makes or changes a bundle, and sees what its date would be.
import editing { Draft }
import text_search
import widgets/combobox { MultiSelect, Option }
import widgets/dialog { Dialog }
import ../../share/numbering
import ../../share/readiness
import ../../src/board { Board, DatedArticle, Topic }
import ../../src/bundles { Bundle, Details }
import ./layout { Field, FormButtons }
import ./marks { OpeningMark }

// Makes a new bundle if it isn't given one.
pub view BundleDialog(bundle: Bundle?, board: Board, on.close) {
  live title = if bundle is none { "A new bundle" } else { "Change this bundle" }
  var draft = Draft.of(copy bundle?.details)

  <Dialog aria-label={@title} on.close={on.close()}>
    <form
      edits={edit @draft}
      key={bundle?.id else ""}
      on.submit={
        if bundle is some(saved) {
          await Server.bundles.change(saved.id, form)
        } else {
          _ = await Server.bundles.create(form)
        }
        on.close()
      }
    >
      <hgroup>
        <h2>{@title}</h2>
        <p>"Its articles will be dated together, and go on an agenda together."</p>
      </hgroup>
      <Field label="Name" value={edit @draft.name} required autofocus/>
      <ArticlePicker ids={edit @draft.article_ids} board={board} bundle_id={bundle?.id}/>
      <FormButtons accept="Save" on.cancel={on.close()}/>
    </form>
  </Dialog>
}

view ArticlePicker(edit ids: Draft<List<Int>>, board: Board, bundle_id: Text?) {
  var search = ""
  live offered = articles_in(board.topics.filter(it => it.bundle is none or it.id == bundle_id))
  live chosen =
    articles_in(board.topics).filter(dated => (@ids.value() else []).has(dated.article.id))
  live options =
    @offered.map(option_for).filter(option => text_search.contains(option.label, @search))

  // An article that has left the board isn't drawn, so the chair couldn't take it off.
  task drop_departed {
    restart on @chosen, @ids.value()

    await next_draw()  // The draft first follows the saved bundle, so that isn't taken for an edit.
    listed = @ids.value() else []
    remaining = listed.filter(id => @chosen.any(dated => dated.article.id == id))
    if remaining != listed { @ids.set(remaining) }
  }

  <div>
    <label for="articles">"Articles"</label>
    <MultiSelect
      id="articles"
      form-part={edit @ids}
      chosen={@chosen.map(option_for)}
      options={@options}
      no_options="No free article matches."
      on.search={@search = value}
      on.change={@ids.set(value.filter_map(option => option.value.to_int()))}
    >
      view row(option) {
        {option.label}
        if @offered.first_where(dated => option_for(dated) == option) is some(dated) {
          <small class="end muted">{marks.opening_name(dated.opening, board.today)}</small>
        }
      }
    </MultiSelect>
  </div>
  if not @chosen.is_empty() {
    <p role="status" class="row">
      "Together:"
      <OpeningMark
        opening={readiness.latest(@chosen.map(dated => dated.opening))}
        has_overdue={@chosen.any(dated => dated.has_overdue)}
        today={board.today}
      />
    </p>
  }
}

// Returns the topics' articles, in the treaty's order.
fn articles_in(topics: [Topic]) -> List<DatedArticle> {
  topics
    .flat_map(topic => copy topic.articles)
    .sorted_by(dated => numbering.position(dated.article.heading.number) else (0, 0))
}

fn option_for(dated: DatedArticle) -> Option {
  Option { value: "{dated.article.id}", label: marks.article_name(dated.article.heading) }
}
