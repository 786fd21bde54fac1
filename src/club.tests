// The club that most scenes begin with. Its figures have been worked out by hand.
import server/scenarios { TestClient }
import ./actions { as_vendor, declared, joined, listed, reviewed, signed_in }
import ./catalog { Details }
import ./partners

pub data Club {
  admin: TestClient,
  ann: TestClient,
  bo: TestClient,
  cy: TestClient,
  acme: Text,
  bolt: Text,
  red: Text,
  blue: Text,
  caps: Text,
  silent: Text,
  unseen: Text,
  anns_tie: Text,
}

// Acme makes Red and Caps, and Bolt makes Blue, Silent and Unseen. Ann had a sample from Acme, and
// Cy worked for Bolt. Bo's gift from Acme is too old to count. A * marks a review here.
//
//           Ann  Bo  Cy   All    Place   Independent  Place
//   Silent           5*   5.00   1       none
//   Red     5*   4   4    4.33   2       4.00         2
//   Caps    5*   3        4.00   3       3.00         3
//   Blue    4    5   2*   3.67   4       4.50         1
//   Unseen
pub fn club() -> Club {
  (admin, ann, bo, cy) = (signed_in("admin"), joined("Ann"), joined("Bo"), joined("Cy"))
  (acme, bolt) =
    (admin.send(Server.catalog.add_maker("Acme")), admin.send(Server.catalog.add_maker("Bolt")))
  (red, blue, silent) =
    (listed(admin, acme, "Red"), listed(admin, bolt, "Blue"), listed(admin, bolt, "Silent"))
  caps = admin.send(Server.catalog.add_product(Details {
    name: "Caps",
    maker_id: acme,
    category: :keycaps,
  }))

  unseen = listed(admin, bolt, "Unseen")

  _ = (reviewed(ann, red, 5), reviewed(ann, caps, 5), reviewed(ann, blue, 4))
  _ = (reviewed(bo, red, 4), reviewed(bo, caps, 3), reviewed(bo, blue, 5))
  _ = (reviewed(cy, red, 4), reviewed(cy, silent, 5), reviewed(cy, blue, 2))

  anns_tie = declared(ann, acme, "2027-01-15", note: "Ninety switches")
  _ = declared(bo, acme, "2026-02-28", kind: :gift)
  _ = declared(cy, bolt, "2025-06-01", until: "2026-03-01", kind: :paid_work)
  Club { admin, ann, bo, cy, acme, bolt, red, blue, caps, silent, unseen, anns_tie }
}

// The same club later on, when three products fall.
//
//           Ann  Bo  Cy  Admin  All    Place   Independent  Place
//   Caps    5*   3   5*         4.33   1       3.00         4
//   Red     5*   4   4*         4.33   1       4.00         2
//   Silent  4    4   5*         4.33   1       4.00         2
//   Blue    4    5   2*  4      3.75   4       4.33         1
pub fn club_with_drops() -> Club {
  it = club()
  _ = (reviewed(it.ann, it.silent, 4), reviewed(it.bo, it.silent, 4))
  _ = (reviewed(it.cy, it.caps, 5), reviewed(it.admin, it.blue, 4))
  _ = declared(it.cy, it.acme, "2027-03-01")
  it
}

// The usual club, and Dock, which makes nothing. Bo has had a sample from it.
pub fn club_with_dock() -> (Club, Text) {
  it = club()
  dock = it.admin.send(Server.catalog.add_maker("Dock"))
  _ = declared(it.bo, dock, "2027-02-01")
  (it, dock)
}

// The same, once Dock is a vendor of Blue.
pub fn club_with_vendor() -> (Club, Text) {
  (it, dock) = club_with_dock()
  it.admin.send(Server.partners.add(it.blue, dock, as_vendor))
  (it, dock)
}
