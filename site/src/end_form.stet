// Where a member gives a last day to a tie that's still going.
import widgets/dialog
import ../../src/shown { ShownTie }
import ../../src/ties
import ./layout { Field }
import ./wording { tie_text }

// If the tie is ended in another tab, the button goes, but an open form stays to say why it's
// refused.
pub view EndButton(tie: ShownTie) {
  var is_open = false
  live title = "End your tie to {tie.maker.name}"

  if tie.period.last is none {
    <button class="small" aria-label={@title} on.click={@is_open = true}>"End"</button>
  }
  if @is_open {
    <EndDialog tie={tie} title={@title} on.close={@is_open = false}/>
  }
}

view EndDialog(tie: ShownTie, title: Str, on.close) {
  live suggested = Server.ties.suggested_last_day()

  <dialog.Dialog aria-label={title} class="asking" on.close={on.close()}>
    if @suggested is some(today) {
      // allow(unchecked-edit): it only suggests today, and a tie can only be ended once.
      <form
        on.submit={
          await Server.ties.end(tie.id, form)
          on.close()
        }
      >
        <h2>{title}</h2>
        <p class="muted">
          "{tie_text(tie.kind, tie.period)}. It marks what you write until a year after its last day. This can't be undone."
        </p>
        <Field label="Last day" name="last_day" type="date" value={today} required autofocus/>
        <footer>
          <button type="button" on.click={on.close()}>"Cancel"</button>
          <button class="primary">"End the tie"</button>
        </footer>
      </form>
    } else {
      <p class="muted">{@suggested.failure?.message else "Loading…"}</p>
    }
  </dialog.Dialog>
}
