// Members' ties to makers. They declare them, and can end one that's still going, but can't
// otherwise change or remove it. The parts share these imports, and the address /_calls/ties/.
part ties/declaring
part ties/previewing
part ties/ending

import calls
import time { Date }
import server/backend { Now, Tx, User }
import ../share/appearance
import ../share/period { Period, year_after }
import ../share/vocabulary { TieKind }
import ./access
import ./days
import ./lookups
import ./marks { is_tied, should_mark }
import ./reaches { Reaches }
import ./shown { ShownTie }
import ./state { KeptDays, Note, Review, State, Tie, with_days }

export query register(db: State) -> List<ShownTie> by anyone {
  shown.tie_list(db, db.ties.all().to_list())
}

// What the claims of the parts mean by a tie marking a review.
spec fn would_mark(db: State, tie: Tie, review: Review) -> Bool {
  db.products.row(review.product_id) is some(product) and should_mark(tie, review, product)
}
