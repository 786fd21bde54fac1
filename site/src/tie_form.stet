// Where a member declares a tie. They can't take it back, so the form first says what it will mark.
import editing { Draft }
import icons { Icon }
import locale
import widgets/dialog
import widgets/toasts
import ../../share/period { Period }
import ../../share/vocabulary { TieKind }
import ../../src/makers { Named }
import ../../src/ties { Declaration }
import ./layout { Field }
import ./wording { period_text }

// The form starts with `maker_id` chosen.
pub view DeclareButton(maker_id: Text? = none, ...button) {
  var is_open = false

  <button on.click={@is_open = true} ...><Icon name={icons.gift}/>"Declare a tie"</button>
  if @is_open {
    <TieDialog maker_id={maker_id} on.close={@is_open = false}/>
  }
}

view TieDialog(maker_id: Text?, on.close) {
  live all_makers = Server.makers.list()

  <dialog.Dialog aria-label="Declare a tie" class="roomy" on.close={on.close()}>
    if @all_makers is some(choices) {
      <TieForm choices={choices} maker_id={maker_id} on.close={on.close()}/>
    } else {
      <p class="muted">"Loading the makers…"</p>
    }
  </dialog.Dialog>
}

view TieForm(choices: List<Named>, maker_id: Text?, on.close) {
  var draft = Draft<Declaration>.blank()
    .preset((edit new) => if maker_id is some(id) { new.maker_id.set(id) })
  live maker = choices.first_where(it => it.id == @draft.maker_id.value())

  <form
    edits={edit @draft}
    key={1}
    on.submit={
      _ = await Server.ties.declare(form)
      toasts.show("Thanks. Your tie is on the record.", kind: :success)
      on.close()
    }
  >
    <h2>"Declare a tie"</h2>
    <div class="pair">
      <div>
        <label>
          "Maker"
          <select value={edit @draft.maker_id} required autofocus>
            <option value="">"Choose a maker"</option>
            for choice in choices { <option value={choice.id}>{choice.name}</option> }
          </select>
        </label>
      </div>
      <div>
        <label>
          "Kind of tie"
          <select value={edit @draft.kind} required>
            <option value="">"Choose a kind"</option>
            for kind in TieKind.all { <option value={kind.name}>{kind.label}</option> }
          </select>
        </label>
      </div>
      <Field label="Date" type="date" value={edit @draft.first_day} required/>
      <Field label="Until (if it lasted)" type="date" value={edit @draft.last_day}/>
    </div>
    <Field
      label="Note (optional)"
      value={edit @draft.note}
      placeholder="A pack of 90, for a sound test"
    />
    if @maker is some(maker) and @draft.first_day.value() is some(first) {
      last = @draft.last_day.value() else first
      if first <= last { <Preview maker={maker} period={Period { first, last }}/> }
    }
    <p class="muted">
      "Ties are public, and only a moderator can remove one. If the maker isn't listed, ask a moderator to add it."
    </p>
    <footer>
      <button type="button" on.click={on.close()}>"Cancel"</button>
      <button class="primary">"Declare"</button>
    </footer>
  </form>
}

view Preview(maker: Named, period: Period) {
  live products = Server.ties.preview(maker.id, period)

  <div class="mark" role="status">
    <Icon name={icons.gift}/>
    <p>
      "This marks your {maker.name} reviews from {period_text(period.reach())}. "
      if @products is some(names) {
        <strong>
          if names.is_empty() {
            "You have none so far."
          } else {
            "So far that's {locale.list(names)}."
          }
        </strong>
      }
    </p>
  </div>
}
