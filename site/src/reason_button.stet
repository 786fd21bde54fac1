// A button for something that needs a reason, which it asks for in a dialog.
import widgets/dialog
import ../../src/state { Reason }

pub data Answer { reason: Reason }

// `title` also names the button for screen readers, and `children` explains what will happen.
pub view ReasonButton(
  label: Str,
  title: Str,
  accept: Str,
  children: view(),
  on.accept: Answer,
  is_destructive: Bool = false,
) {
  var is_open = false

  <button class="small" aria-label={title} on.click={@is_open = true}>{label}</button>
  if @is_open {
    <dialog.Dialog class="asking" aria-label={title} on.close={@is_open = false}>
      <form
        on.submit={
          await on.accept(form)
          @is_open = false
        }
      >
        <h2>{title}</h2>
        <p class="muted">children()</p>
        <div><label>"Reason" <textarea name="reason" required autofocus></textarea></label></div>
        <footer>
          <button type="button" on.click={@is_open = false}>"Cancel"</button>
          <button class={if is_destructive { "danger" } else { "primary" }}>
            {accept}
          </button>
        </footer>
      </form>
    </dialog.Dialog>
  }
}
