// The forms that add and change makers and products.
import editing { Draft }
import widgets/dialog
import ../../share/vocabulary { Category, Color }
import ../../src/catalog { Details, Listing }
import ../../src/shown { Named }
import ../../src/state { SavedName }
import ./layout { Field }
import ./part_picture { PartPicture }

pub view NewMakerForm() {
  <form
    class="row"
    on.submit={
      _ = await Server.catalog.add_maker(form)
      form.reset()
    }
  >
    <div><input name="name" aria-label="New maker" placeholder="New maker" required/></div>
    <button>"Add maker"</button>
  </form>
}

pub view RenameMakerForm(maker: Named, on.close) {
  var draft = Draft<SavedName>.of(maker.name)

  <form
    class="row"
    edits={edit @draft}
    key={maker.id}
    on.submit={
      await Server.catalog.rename_maker(maker.id, form)
      on.close()
    }
  >
    <div><input aria-label="Maker's name" value={edit @draft} required autofocus/></div>
    <button>"Save"</button>
    <button type="button" class="ghost" on.click={on.close()}>"Cancel"</button>
    <small class="muted">"A new name goes in the public log."</small>
  </form>
}

// This adds a product if `listing` is none.
pub view ProductDialog(listing: Listing?, all_makers: List<Named>, on.close) {
  var draft = Draft.of(listing?.details)
  live heading = if listing is none { "Add a product" } else { "Edit a product" }

  <dialog.Dialog aria-label={@heading} on.close={on.close()}>
    <form
      edits={edit @draft}
      key={listing?.id else ""}
      on.submit={
        if listing is some(saved) {
          await Server.catalog.edit_product(saved.id, form)
        } else {
          _ = await Server.catalog.add_product(form)
        }

        on.close()
      }
    >
      <h2>{@heading}</h2>
      <Field label="Name" value={edit @draft.name} required autofocus/>
      if listing is some(saved) and @draft.name.text() != saved.details.name {
        <p class="alert warning">"A new name goes in the public log."</p>
      }
      <label>
        "Maker"
        <select value={edit @draft.maker_id} required>
          <option value="">"Choose a maker"</option>
          for maker in all_makers { <option value={maker.id}>{maker.name}</option> }
        </select>
      </label>
      if listing is some(saved) and @draft.maker_id.value() != saved.details.maker_id {
        <p class="alert warning">
          "A new maker changes which reviews are marked, so this goes in the public log."
        </p>
      }
      <div class="row looks">
        <label>
          "Kind"
          <select value={edit @draft.category}>
            for category in Category.all { <option value={category.name}>{category.label}</option> }
          </select>
        </label>
        <label>
          "Color"
          <select value={edit @draft.color}>
            for color in Color.all { <option value={color.name}>{color.label}</option> }
          </select>
        </label>
        <PartPicture
          category={@draft.category.value() else :switch}
          color={@draft.color.value() else :red}
          size={56}
        />
      </div>
      <Field label="Summary" value={edit @draft.summary} placeholder="Linear, 55 g, factory lubed"/>
      <footer>
        <button type="button" on.click={on.close()}>"Cancel"</button>
        <button class="primary">"Save product"</button>
      </footer>
    </form>
  </dialog.Dialog>
}
