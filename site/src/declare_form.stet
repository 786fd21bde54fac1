// Where a member declares a tie. They can't take it back, so the form first says what it will mark.
import editing { Draft }
import icons { Icon }
import locale
import time { Date }
import widgets/dialog
import widgets/toasts
import ../../share/period { Period }
import ../../share/vocabulary { TieKind }
import ../../src/makers
import ../../src/shown { Named }
import ../../src/ties { Declaration, Length }
import ./layout { Field }
import ./wording { reach_text }

// The form starts with `maker_id` chosen.
pub view DeclareButton(maker_id: Text? = none, ...button) {
  var is_open = false

  <button on.click={@is_open = true} ...><Icon name={icons.gift}/>"Declare a tie"</button>
  if @is_open {
    <TieDialog maker_id={maker_id} on.close={@is_open = false}/>
  }
}

view TieDialog(maker_id: Text?, on.close) {
  live all_makers = Server.makers.list()

  <dialog.Dialog aria-label="Declare a tie" class="roomy" on.close={on.close()}>
    if @all_makers is some(choices) {
      <TieForm choices={choices} maker_id={maker_id} on.close={on.close()}/>
    } else {
      <p class="muted">"Loading the makers…"</p>
    }
  </dialog.Dialog>
}

view TieForm(choices: List<Named>, maker_id: Text?, on.close) {
  var draft = Draft<Declaration>.blank()
    .preset((edit new) => if maker_id is some(id) { new.maker_id.set(id) })
  live maker = choices.first_where(it => it.id == @draft.maker_id.value())

  // One day is suggested for anything but a job, and mustn't carry over to one.
  fn suggest_length() {
    if @draft.kind.value()?.is_job == true {
      if @draft.length.one_day.is_on() { @draft.length = Draft<Length>.blank() }
    } else if @draft.length.text().is_empty() {
      @draft.length.set(:one_day)
    }
  }

  <form
    edits={edit @draft}
    key={1}
    on.submit={
      _ = await Server.ties.declare(form)
      toasts.show("Thanks. Your tie is on the record.", kind: :success)
      on.close()
    }
  >
    <h2>"Declare a tie"</h2>
    <p class="muted">
      "Vendors, factories and designers count too. A tie to one marks your reviews of the products that list it as a partner, within a year of its dates there."
    </p>
    <div class="pair">
      <div>
        <label>
          "Maker"
          <select value={edit @draft.maker_id} required autofocus>
            <option value="">"Choose a maker"</option>
            for choice in choices { <option value={choice.id}>{choice.name}</option> }
          </select>
        </label>
      </div>
      <div>
        <label>
          "Kind of tie"
          <select value={edit @draft.kind} required on.change={suggest_length()}>
            <option value="">"Choose a kind"</option>
            for kind in TieKind.all { <option value={kind.name}>{kind.label}</option> }
          </select>
        </label>
      </div>
      <Field label="Date" type="date" value={edit @draft.first_day} required/>
      <div>
        <label>
          "How long"
          <select value={edit @draft.length} required>
            <option value="">"Choose how long"</option>
            <option value="one_day">"One day"</option>
            <option value="until">"Until a date"</option>
            <option value="still_going">"Still going"</option>
          </select>
        </label>
      </div>
      if @draft.length.until.is_on() {
        <Field label="Until" type="date" value={edit @draft.length.until} required/>
      }
    </div>
    <Field
      label="Note (optional)"
      value={edit @draft.note}
      placeholder="A pack of 90, for a sound test"
    />
    if @maker is some(maker)
        and period_of(@draft.first_day.value(), @draft.length.value()) is some(period) {
      <Preview maker={maker} period={period}/>
    }
    <p class="muted">
      "Ties are public, and only a moderator can remove one. If the company isn't listed, ask a moderator to add it."
    </p>
    <footer>
      <button type="button" on.click={on.close()}>"Cancel"</button>
      <button class="primary">"Declare"</button>
    </footer>
  </form>
}

// This is none until the form has dates that make sense.
fn period_of(first_day: Date?, length: Length?) -> Period? {
  first = try first_day
  match try length {
    :one_day => Period { first, last: first }
    :until(last) => if first <= last { Period { first, last } } else { none }
    :still_going => Period { first, last: none }
  }
}

view Preview(maker: Named, period: Period) {
  live products = Server.ties.preview(maker.id, period)

  <div class="mark" role="status">
    <Icon name={icons.gift}/>
    <p>
      "This marks your {maker.name} reviews from {reach_text(period)}. "
      if @products is some(names) {
        <strong>
          if names.is_empty() {
            "You have none so far."
          } else {
            "So far that's {locale.list(names)}."
          }
        </strong>
      }
    </p>
  </div>
}
