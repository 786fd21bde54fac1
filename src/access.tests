import calls { Edit, Seen }
import server/access_test { Customer }
import server/scenarios { TestClient, anonymous }
import server/two_worlds
import ../share/period { Period }
import ./actions {
  as_vendor, change_stars, declared, hired, invited, joined, listed, reviewed, signed_in,
  vendor_for,
}
import ./catalog
import ./main { day, play }
import ./partners
import ./people
import ./readings { id_of, listing, partners_of }
import ./requests
import ./state { Terms }
import ./ties

// This fails if a user can see or change what's another's, or use what's only for staff. It finds
// each export by itself. What the club shares on purpose is listed here.
test "each route keeps users apart" with scenarios {
  set_time_limit(5m)
  access_test.run(play, set_up_users, [
    :shared("/_calls/account/join"),
    :shared("/_calls/reset/*"),
    :shared("/_calls/makers/*"),
    :shared("/_calls/ties/register"),
    :shared("/_calls/moderation/log"),
    :shared("/_calls/products/page"),
    :shared("/_calls/profiles/page"),
    :shared("/_calls/rankings/board"),
    :shared_input("POST /_calls/reviews/write", "product_id"),
    :shared_input("POST /_calls/ties/declare", "maker_id"),
  ])
}

// The test above lets a `:shared` route send anything. This one plays a scene twice, changing only
// a secret, and fails if any route then sends an outsider something different. There's one such
// test for email addresses, and one for requests.
test "only moderators can tell what a member's email address is" with scenarios {
  set_time_limit(5m)
  two_worlds.run(play, worlds => {
    (admin, (bo, _)) = (signed_in("admin"), invited("bo"))
    _ = worlds.secretly_either(
      owner: admin,
      outsiders: [bo, anonymous()],
      () => admin.post_call(Server.people.invite("Ann", "ann@example.com", :member)),
      () => admin.post_call(Server.people.invite("Ann", "amy@example.com", :member)),
    )
    make_hard_calls(admin, bo)
  })
}

test "other members can't tell that someone has asked to remove a tie" with scenarios {
  set_time_limit(5m)
  two_worlds.run(play, worlds => {
    (admin, ann, bo) = (signed_in("admin"), joined("ann"), invited("bo").0)
    tie = declared(ann, admin.send(Server.catalog.add_maker("Bolt")), "2027-01-01")
    _ = worlds.secretly(
      owner: ann,
      outsiders: [bo, anonymous()],
      () => ann.post_call(Server.requests.ask(tie, "I signed an NDA.")),
    )
    make_hard_calls(admin, bo)
  })
}

// These need arguments that agree with each other, which two_worlds can't make up.
fn make_hard_calls(admin: TestClient, outsider: TestClient) {
  acme = admin.send(Server.catalog.add_maker("Acme"))
  (red, dock) = (listed(admin, acme, "Red"), admin.send(Server.catalog.add_maker("Dock")))
  change_stars(outsider, reviewed(outsider, red, 4), 5)
  admin.send(Server.partners.add(red, dock, as_vendor))
  for client in [outsider, anonymous()] {
    _ = client.post_call(Server.partners.effect(red, dock, none))
    _ = client.post_call(Server.partners.add(red, dock, as_vendor))
    _ = client.post_call(Server.partners.change(red, dock, Edit.of(as_vendor, as_vendor), none))
    _ = client.post_call(Server.partners.remove(Seen.of(partners_of(red)[0]), "Why."))
    _ = client.post_call(Server.catalog.remove_product(Seen.of(listing(admin, red))))
    _ = client.post_call(Server.people.set_role(id_of(outsider), :moderator))
  }

  preview = Server.ties.preview(acme, Period { first: day("2027-01-01"), last: day("2027-01-01") })
  _ = (outsider.post_call(preview), anonymous().post_call(preview))
}

// List what a lower role may use after `except`, so that a route that's added later is refused too.
const only_for_admins = """
  /_calls/people/* except /_calls/people/list /_calls/people/invite /_calls/people/withdraw
  /_calls/people/set_disabled
  """

// This is called for each of two users, on one server. If the test can't make an export work, it
// prints a line to add here, and a release waits for that.
fn set_up_users(name: Str) -> Customer {
  (user, signed_out, admin) = (joined(name), joined("old-{name}"), signed_in("admin"))
  expect signed_out.post("/_calls/sign_out", "").status() == 204
  ((clerk, _), (leaver, leaver_id)) =
    (invited("clerk-{name}", :moderator), invited("left-{name}", :moderator))
  maker_id = admin.send(Server.catalog.add_maker("Maker {name}"))
  _ = reviewed(user, listed(admin, maker_id, "Reviewed {name}"), 4, "A review by {name}")
  shop_id = admin.send(Server.catalog.add_maker("Shop {name}"))
  unreviewed = listed(admin, maker_id, "Unreviewed {name}")
  (was, now) = (as_vendor, Terms { ..vendor_for("2026-01-01", "2027-01-01"), role: :factory })
  admin.send(Server.partners.add(unreviewed, shop_id, was))
  _ = admin.send(Server.partners.change(unreviewed, shop_id, Edit.of(was, now), "A slip."))
  _ = declared(user, maker_id, "2027-01-01", note: "A sample for {name}")
  _ = hired(user, maker_id, "2023-05-01")
  user.send(Server.ties.end(hired(user, maker_id, "2024-05-01"), day("2027-02-01")))
  mistake = declared(user, maker_id, "2026-01-01")
  user.send(Server.requests.ask(mistake, "A slip by {name}"))
  Customer {
    people: [user],
    staff: [copy admin, copy clerk],  // They may see every user's data.
    staff_only: [
      "/_calls/people/*", "/_calls/catalog/*", "/_calls/partners/*",
      "/_calls/moderation/remove_tie", "/_calls/moderation/take_down_review",
      "/_calls/requests/waiting", "/_calls/requests/decline",
    ],
    refused: [(signed_out, "/_calls/account/my_name"), (clerk, only_for_admins)],
    leavers: [(leaver, admin.new_call(Server.people.set_disabled(leaver_id, true)))],
  }
}
