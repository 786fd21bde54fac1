// The public log of what moderators have done to the ratings.
import icons { Icon }
import locale
import ../../src/moderation { ShownEntry }
import ../../src/state { ChangedPartner }
import ./layout { PageLayout }
import ./wording { terms_text, tie_text }

view LogScreen() at "/log" in PageLayout {
  live entries = await Server.moderation.log()

  <title>"Moderators' log"</title>
  <header>
    <hgroup>
      <h1>"Moderators' log"</h1>
      <p>
        "Removing a tie or a review, or changing a product's maker or partners, can move a rating, and a new name could hide that. So each is recorded here, for good."
      </p>
    </hgroup>
  </header>
  if @entries.is_empty() {
    <p class="empty">"The moderators haven't done any of those things."</p>
  }
  <ul class="list">
    for entry in @entries { <Entry entry={entry}/> }
  </ul>
}

view Entry(entry: ShownEntry) {
  live who = entry.moderator.name
  live whose = if entry.member?.id == entry.moderator.id {
    "their own"
  } else {
    "{entry.member?.name else ""}'s"
  }

  <li>
    match entry.action {
      :removed_tie(tie) => {
        <Icon name={icons.unlink}/>
        <div>
          <p>"{@who} removed {@whose} tie to {tie.maker}"</p>
          <small>"{tie_text(tie.kind, tie.period)} · “{tie.reason}”"</small>
        </div>
      }
      :removed_review(review) => {
        <Icon name={icons.message_square_off}/>
        <div>
          <p>"{@who} took down {@whose} {review.stars}-star review of {review.product}"</p>
          <small>"“{review.reason}”"</small>
        </div>
      }
      :changed_maker(change) => {
        <Icon name={icons.factory}/>
        <div>
          <p>"{@who} changed the maker of {change.product} from {change.from} to {change.to}"</p>
        </div>
      }
      :renamed_maker(rename) => {
        <Icon name={icons.pencil}/>
        <div><p>"{@who} renamed the maker {rename.from} to {rename.to}"</p></div>
      }
      :renamed_product(rename) => {
        <Icon name={icons.pencil}/>
        <div><p>"{@who} renamed {rename.maker}'s {rename.from} to {rename.to}"</p></div>
      }
      :changed_partner(change) => {
        <Icon name={icons.handshake}/>
        <PartnerEntry who={@who} change={change}/>
      }
    }
    <span class="muted">{locale.date(entry.on)}</span>
  </li>
}

view PartnerEntry(who: Str, change: ChangedPartner) {
  live verb = if change.from is none {
    "added"
  } else if change.to is none {
    "removed"
  } else {
    "changed"
  }

  <div>
    <p>"{who} {@verb} {change.partner} as a partner in {change.maker}'s {change.product}"</p>
    <small>
      {[change.from, change.to].filter_map(terms => terms.map(terms_text)).join(" → ")}
      if change.reason is some(reason) { " · “{reason}”" }
    </small>
  </div>
}
