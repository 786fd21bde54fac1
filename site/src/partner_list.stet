// A product's partners, which a moderator can change here.
import icons { Icon }
import ../../share/vocabulary { max_partners }
import ../../src/partners { ShownPartner }
import ../../src/rankings { Standing }
import ./layout { IconButton }
import ./partner_forms { AddDialog, ChangeDialog, RemoveDialog }
import ./wording { terms_text }

pub view PartnerList(product: Standing, partners: List<ShownPartner>, is_moderator: Bool) {
  var is_adding = false

  if is_moderator or not partners.is_empty() {
    <section class="card stack partners" aria-label="Partners">
      <hgroup>
        <h2>"Partners"</h2>
        <p>
          "Ties to its vendors, factories and designers count too, within a year of their dates."
        </p>
      </hgroup>
      <ul class="list" tabindex="-1">
        for partner in partners key partner.company.id {
          <PartnerRow product={product} partner={partner} is_moderator={is_moderator}/>
        }
      </ul>
      if is_moderator and partners.size < max_partners {
        <button on.click={@is_adding = true}><Icon name={icons.plus}/>"Add a partner"</button>
      } else if is_moderator {
        <p class="muted">"A product can have up to {max_partners} partners."</p>
      }
      if @is_adding {
        <AddDialog product={product} partners={partners} on.close={@is_adding = false}/>
      }
    </section>
  }
}

type Opened = nothing | change | removal

view PartnerRow(product: Standing, partner: ShownPartner, is_moderator: Bool) {
  var opened = Opened.nothing
  live name = partner.company.name

  <li tabindex="-1">
    <div>
      <a href="/makers/{partner.company.id}">{@name}</a>
      <small>{terms_text(partner.terms)}</small>
    </div>
    if is_moderator {
      <IconButton label="Change {@name}" icon={icons.pencil} on.click={@opened = :change}/>
      <IconButton label="Remove {@name}" icon={icons.trash_2} on.click={@opened = :removal}/>
    }
    if @opened is :change {
      <ChangeDialog product={product} partner={partner} on.close={@opened = :nothing}/>
    }
    if @opened is :removal {
      <RemoveDialog product={product} partner={partner} on.close={@opened = :nothing}/>
    }
  </li>
}
