// The three answers that a delegate can give, on one article or on several at once.
import time { Date }
import widgets/dialog { Dialog }
import ../../src/answers { Answer, Line }
import ../../src/state { Remark }
import ./answering { Reply, answering }
import ./layout { Field, FormButtons }

pub view AnswerButtons(
  saver: answering,
  lines: List<Line>,
  subject: Str,
  today: Date,
  offers_clear: Bool = false,
  on.saved,
) {
  live current = if lines is [only] { copy only.answer } else { none }
  var is_choosing_day = false

  fn save(reply: Reply) {
    if not await saver.save(lines, reply) { return }
    @is_choosing_day = false
    await on.saved()
  }

  <div class="segmented" role="group" aria-label={subject}>
    <Choice
      label="Ready"
      subject={subject}
      is_chosen={@current?.stance is some(:ready)}
      on.click={await save(:give(:ready, ""))}
    />
    <Choice
      label="Awaiting…"
      subject={subject}
      is_chosen={@current?.stance is some(:awaiting(_))}
      on.click={@is_choosing_day = true}
    />
    <Choice
      label="No concern"
      subject={subject}
      is_chosen={@current?.stance is some(:no_concern)}
      on.click={await save(:give(:no_concern, ""))}
    />
    if offers_clear {
      <Choice
        label="Take back"
        subject={subject}
        is_chosen={false}
        on.click={await save(:take_back)}
      />
    }
  </div>
  if @is_choosing_day {
    <WaitDialog
      subject={subject}
      current={@current}
      today={today}
      on.save={await save(:give(:awaiting(value.day), value.remark))}
      on.close={@is_choosing_day = false}
    />
  }
}

view Choice(label: Str, subject: Str, is_chosen: Bool, ...button) {
  <button class="small" aria-label="{label} on {subject}" aria-pressed={is_chosen} ...>
    {label}
  </button>
}

data Wait { day: Date, remark: Remark }

view WaitDialog(subject: Str, current: Answer?, today: Date, on.save: Wait, on.close) {
  live day = if current?.stance is some(:awaiting(due)) and due >= today { "{due}" } else { "" }

  <Dialog aria-label="Awaiting word" on.close={on.close()}>
    // allow(unchecked-edit): `answering` sends the answer that was seen, and the server checks it.
    <form on.submit={await on.save(form)}>
      <h2>"Awaiting word on {subject}"</h2>
      <Field
        label="We expect instructions by"
        name="day"
        type="date"
        min="{today}"
        value={@day}
        required
        autofocus
      />
      <label>
        "Remark for the chair (optional)"
        <textarea name="remark" value={current?.remark else ""}></textarea>
      </label>
      <FormButtons accept="Save" on.cancel={on.close()}/>
    </form>
  </Dialog>
}
