// Where a moderator adds, changes or removes a partner. Each form first says what that does to the
// product's marks.
import calls
import editing { Draft }
import icons { Icon }
import widgets/dialog
import ../../share/vocabulary { PartnerRole }
import ../../src/makers
import ../../src/partners { ShownPartner }
import ../../src/rankings { Standing }
import ../../src/state { Terms }
import ./layout { Field }
import ./wording { reviews_text, terms_text }

pub view AddDialog(product: Standing, partners: List<ShownPartner>, on.close) {
  var draft = Draft<Terms>.blank()
  var partner_id = ""
  live all_makers = Server.makers.list()
  live choices = (@all_makers else []).filter(
    it => it.id != product.maker.id and not partners.any(partner => partner.company.id == it.id)
  )
  live title = "Add a partner to {product.name}"

  <dialog.Dialog aria-label={@title} class="roomy" on.close={on.close()}>
    <form
      edits={edit @draft}
      key={product.id}
      on.submit={
        await Server.partners.add(product.id, @partner_id, form)
        on.close()
      }
    >
      <h2>{@title}</h2>
      <p class="muted">"If the company isn't listed, first add it to the makers in the catalog."</p>
      <label>
        "Company"
        <select value={edit @partner_id} required autofocus>
          <option value="">"Choose a company"</option>
          for choice in @choices { <option value={choice.id}>{choice.name}</option> }
        </select>
      </label>
      <TermsFields terms={edit @draft}/>
      if @partner_id != "" and @draft.value() is some(terms) {
        <Outcome
          product_id={product.id}
          partner_id={@partner_id}
          terms={terms}
          on.cancel={on.close()}
        />
      } else {
        <Buttons on.cancel={on.close()}/>
      }
    </form>
  </dialog.Dialog>
}

pub view ChangeDialog(product: Standing, partner: ShownPartner, on.close) {
  var draft = Draft.of(partner.terms)
  live id = partner.company.id
  live title = "Change {partner.company.name}'s part in {product.name}"

  <dialog.Dialog aria-label={@title} class="roomy" on.close={on.close()}>
    <form
      edits={edit @draft}
      key={@id}
      on.submit={
        await Server.partners.change(product.id, @id, form)
        on.close()
      }
    >
      <h2>{@title}</h2>
      <TermsFields terms={edit @draft}/>
      <div><label>"Reason" <textarea name="reason"></textarea></label></div>
      if @draft.value() is some(terms) {
        <Outcome product_id={product.id} partner_id={@id} terms={terms} on.cancel={on.close()}/>
      } else {
        <Buttons on.cancel={on.close()}/>
      }
    </form>
  </dialog.Dialog>
}

pub view RemoveDialog(product: Standing, partner: ShownPartner, on.close) {
  live decision = calls.deciding_on(partner)
  live title = "Remove {partner.company.name} from {product.name}"

  <dialog.Dialog aria-label={@title} on.close={on.close()}>
    <form on.submit={await Server.partners.remove(@decision.seen, form)}>
      <h2>{@title}</h2>
      <p class="muted">{terms_text(partner.terms)}</p>
      <div><label>"Reason" <textarea name="reason" required autofocus></textarea></label></div>
      <Outcome
        product_id={product.id}
        partner_id={partner.company.id}
        terms={none}
        on.cancel={on.close()}
      />
    </form>
  </dialog.Dialog>
}

view TermsFields(edit terms: Draft<Terms>) {
  <div>
    <label>
      "Role"
      <select value={edit @terms.role} required>
        <option value="">"Choose a role"</option>
        for role in PartnerRole.all { <option value={role.name}>{role.label}</option> }
      </select>
    </label>
  </div>
  <div class="pair">
    <Field label="First day (optional)" type="date" value={edit @terms.first}/>
    <Field label="Last day (optional)" type="date" value={edit @terms.last}/>
  </div>
}

// The form can't be sent until its counts are shown. `terms` is none for a removal.
view Outcome(product_id: Text, partner_id: Text, terms: Terms?, on.cancel) {
  live effect = Server.partners.effect(product_id, partner_id, terms)

  <div class="mark" role="status">
    <Icon name={icons.gift}/>
    <p>
      if @effect is some(it) {
        <strong>"This newly marks {reviews_text(it.marked)}, and clears {it.cleared}."</strong>
        " Changes to partners go in the public log, with your name."
      } else {
        {@effect.failure?.message else "Counting the reviews…"}
      }
    </p>
  </div>
  <Buttons is_removal={terms is none} is_waiting={@effect is none} on.cancel={on.cancel()}/>
}

view Buttons(on.cancel, is_removal: Bool = false, is_waiting: Bool = false) {
  <footer>
    <button type="button" on.click={on.cancel()}>"Cancel"</button>
    <button class={if is_removal { "danger" } else { "primary" }} disabled={is_waiting}>
      if is_removal { "Remove partner" } else { "Save partner" }
    </button>
  </footer>
}
