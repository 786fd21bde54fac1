// How a moderator removes a tie or a review.
import calls
import ../../src/moderation
import ../../src/shown { ShownReview, ShownTie }
import ./reason_button { ReasonButton }
import ./wording { tie_text }

pub view RemoveTieButton(tie: ShownTie) {
  <ReasonButton
    label="Remove"
    title="Remove {tie.member.name}'s tie to {tie.maker.name}"
    accept="Remove the tie"
    is_destructive={true}
    on.accept={await Server.moderation.remove_tie(tie.id, value.reason)}
  >
    "{tie_text(tie.kind, tie.period)}. Reviews that no other tie reaches will count as independent. Your name and your reason go in the public log."
  </ReasonButton>
}

pub view TakeDownButton(review: ShownReview) {
  live decision = calls.deciding_on(review.content)

  <ReasonButton
    label="Take down"
    title="Take down {review.author.name}'s review of {review.product.name}"
    accept="Take it down"
    is_destructive={true}
    on.accept={await Server.moderation.take_down_review(@decision.seen, value.reason)}
  >
    "It will leave both ratings for good. Your name and your reason go in the public log."
  </ReasonButton>
}
