// The three answers that a delegate can give, on one article or on several at once.
import time { Date }
import widgets/dialog { Dialog }
import ../../src/state { Remark }
import ./layout { Field, FormButtons }
import ./presses { Reply, Target }

pub view AnswerButtons(target: Target, on.reply: Reply, on.choose_day) {
  live subject = target.label()
  live stance = target.only_answer()?.stance

  <div class="segmented" role="group" aria-label={@subject}>
    <Choice
      label="Ready"
      subject={@subject}
      is_chosen={@stance is some(:ready)}
      on.click={await on.reply(:give(:ready, ""))}
    />
    <Choice
      label="Awaiting…"
      subject={@subject}
      is_chosen={@stance is some(:awaiting(_))}
      on.click={on.choose_day()}
    />
    <Choice
      label="No concern"
      subject={@subject}
      is_chosen={@stance is some(:no_concern)}
      on.click={await on.reply(:give(:no_concern, ""))}
    />
    if target is :ticked(_) {
      <Choice
        label="Take back"
        subject={@subject}
        is_chosen={false}
        on.click={await on.reply(:take_back)}
      />
    }
  </div>
}

view Choice(label: Str, subject: Str, is_chosen: Bool, ...button) {
  <button class="small" aria-label="{label} on {subject}" aria-pressed={is_chosen} ...>
    {label}
  </button>
}

// `children` goes just above the buttons.
pub view WaitDialog(target: Target, today: Date, children: view(), on.reply: Reply, on.close) {
  // The fields don't follow a colleague's answer, which would then be saved as this delegate's.
  var first = target.only_answer()
  live due = if @first?.stance is some(:awaiting(day)) and day >= today { "{day}" } else { "" }

  fn save(day: Date, remark: Remark) { await on.reply(:give(:awaiting(day), remark)) }

  <Dialog aria-label="Awaiting word" on.close={on.close()}>
    // allow(unchecked-edit): `answering` sends the answer that was seen, and the server checks it.
    <form on.submit={await save(form)}>
      <h2>"Awaiting word on {target.label()}"</h2>
      <Field
        label="We expect instructions by"
        name="day"
        type="date"
        min="{today}"
        value={@due}
        required
        autofocus
      />
      <label>
        "Remark for the chair (optional)"
        <textarea name="remark" value={@first?.remark else ""}></textarea>
      </label>
      children()
      <FormButtons accept="Save" on.cancel={on.close()}/>
    </form>
  </Dialog>
}
