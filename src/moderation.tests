import calls { Edit }
import test_tabs { css, open_tab }
import server/scenarios { anonymous }
import ./actions { change_stars, declared, hired, invited, reviewed }
import ./catalog { Details }
import ./club { Club, club }
import ./main { play }
import ./readings { listing, log_size, ranking, seen_review }
import ./state { ChangedMaker }

with scenarios

test "only a moderator can remove a tie, and its reviews then count again" {
  play(() => {
    it = club()
    removing = Server.moderation.remove_tie(it.anns_tie, "She paid for them.")
    for member in [it.ann, it.bo] {
      expect member.send(removing) fails e and e.kind is :forbidden
    }

    expect anonymous().send(removing) fails e and e.kind is :signed_out
    expect ranking().has("Red 4.33 #2 / 4.00 #2") and log_size() == 0

    invited("mo", :moderator).0.send(removing)
    expect ranking()[1..3] == ["Red 4.33 #2 / 4.33 #2", "Caps 4.00 #3 / 4.00 #3"]
    expect it.admin.send(removing) fails e and e.message == "That tie has been removed."
    expect log_size() == 1
  })
}

test "a review stays marked while another tie reaches it" {
  play(() => {
    it = club()
    _ = declared(it.ann, it.acme, "2027-02-20", kind: :gift)
    it.admin.send(Server.moderation.remove_tie(it.anns_tie, "It was a gift."))
    expect ranking().has("Red 4.33 #2 / 4.00 #2")
  })
}

test "a moderator can take down a review, but only as they saw it" {
  play(() => {
    it = club()
    review = reviewed(it.bo, it.silent, 1)
    change_stars(it.bo, review, 3)
    expect it.admin.send(Server.moderation.take_down_review(Seen.of(review), "Spam.")) fails e
      and e.code == "changed_elsewhere"

    taking_down = Server.moderation.take_down_review(seen_review(it.silent, by: "Bo"), "Spam.")
    expect it.ann.send(taking_down) fails e and e.kind is :forbidden
    it.admin.send(taking_down)
    expect ranking().has("Silent 5.00 #1 / none") and log_size() == 1
  })
}

test "changing who makes a product is logged, and changing its color isn't" {
  play(() => {
    it = club()
    first = listing(it.admin, it.red).details
    pink = it.admin.send(Server.catalog.edit_product(it.red, Edit.of(first, Details {
      ..first,
      color: :pink,
    })))

    expect log_size() == 0
    _ = it.admin.send(Server.catalog.edit_product(it.red, Edit.of(pink, Details {
      ..pink,
      maker_id: it.bolt,
    })))

    expect anonymous().send(Server.moderation.log()).map(entry => entry.action)
      == [Action.changed_maker(ChangedMaker { product: "Red", from: "Acme", to: "Bolt" })]
  })
}

// ## Through the page

test "a moderator removes ties and a review, and a visitor reads why" with test_tabs {
  play(() => {
    it = club()
    _ = declared(it.admin, it.bolt, "2027-02-02", kind: :gift)
    tab = it.admin.open_tab("/ties")
    for (whose, reason) in [
      ("Ann's tie to Acme", "She paid."),
      ("Admin's tie to Bolt", "A slip."),
    ] {
      tab.click("Remove {whose}")
      tab.type("Reason", " ")
      tab.click("Remove the tie")
      expect tab.is_visible("Give a reason, in up to 300 characters.")
      tab.type("Reason", reason)
      tab.click("Remove the tie")
    }

    expect tab.texts(css("tbody a")) == ["Bo", "Acme", "Cy", "Bolt"]
    tab.visit("/products/{it.red}")
    tab.click("Take down Bo's review of Red")
    tab.type("Reason", "Wrong product.")
    tab.click("Take it down")
    expect tab.texts(css("dd.figure")) == ["4.50", "4.50"]

    visitor = open_tab("/ties")
    visitor.click("Moderators' log")
    expect visitor.texts(css("main li p")) == [
      "Admin took down Bo's 4-star review of Red",
      "Admin removed their own tie to Bolt",
      "Admin removed Ann's tie to Acme",
    ]
    expect visitor.texts(css("main li small"))[2] == "Free sample, Jan 15, 2027 · “She paid.”"
    expect not anonymous().post_call(Server.moderation.log()).contains("Ninety")
  })
}

test "a tie that's removed while it's still going is logged as that" with test_tabs {
  play(() => {
    it = club()
    it.admin.send(Server.moderation.remove_tie(hired(it.bo, it.bolt, "2023-05-01"), "A slip."))
    expect open_tab("/log").texts(css("main li small"))
      == ["Paid work, May 1, 2023, still going · “A slip.”"]
  })
}

test "a moderator is warned that a new name is logged" with test_tabs {
  play(() => {
    (tab, warning) = (club().admin.open_tab("/catalog"), "A new name goes in the public log.")
    tab.click("Rename Acme")
    expect tab.is_visible(warning)
    tab.click("Cancel")
    tab.click("Edit Red")
    expect not tab.is_visible(warning)
    tab.type("Name", "Ruby")
    expect tab.is_visible(warning)
  })
}

test "a moderator is warned that a new maker is logged, and then it is" with test_tabs {
  play(() => {
    tab = club().admin.open_tab("/catalog")
    tab.click("Edit Red")
    expect not tab.is_visible(css("dialog .alert"))
    tab.type("Maker", "Bolt")
    expect tab.has_text(css("dialog .alert"), "goes in the public log")
    tab.click("Save product")
    tab.visit("/log")
    expect tab.texts(css("main li p")) == ["Admin changed the maker of Red from Acme to Bolt"]
  })
}

test "a moderator can't hide a change of maker by renaming the product" with test_tabs {
  play(() => {
    it = club()
    edit_red(it, red => Details { ..red, name: "Typo" })
    edit_red(it, red => Details { ..red, maker_id: it.bolt })
    edit_red(it, red => Details { ..red, name: "Red" })
    tab = open_tab("/log")
    expect tab.texts(css("main li p")) == [
      "Admin renamed Bolt's Typo to Red",
      "Admin changed the maker of Typo from Acme to Bolt",
      "Admin renamed Acme's Red to Typo",
    ]
    expect tab.texts(css("main li > span")) == ["Mar 1, 2027", "Mar 1, 2027", "Mar 1, 2027"]

    _ = it.admin.send(Server.catalog.rename_maker(it.acme, Edit.of("Acme", "ACME")))
    _ = it.admin.send(Server.catalog.rename_maker(it.acme, Edit.of("ACME", "ACME")))
    edit_red(it, red => red)
    edit_red(it, red => Details { ..red, color: :pink })
    expect log_size() == 4

    edit_red(it, red => Details { ..red, name: "Ruby", maker_id: it.acme })
    tab.reload()
    expect log_size() == 6
      and tab.texts(css("main li p"))[..3] == [
        "Admin changed the maker of Ruby from Bolt to ACME",
        "Admin renamed Bolt's Red to Ruby",
        "Admin renamed the maker Acme to ACME",
      ]
  })
}

fn edit_red(it: Club, change: fn(Details) -> Details) {
  saved = listing(it.admin, it.red).details
  _ = it.admin.send(Server.catalog.edit_product(it.red, Edit.of(saved, change(saved))))
}

test "a member isn't offered the moderators' buttons" with test_tabs {
  play(() => {
    it = club()
    tab = it.ann.open_tab("/")
    tab.click("My ties")
    expect tab.count(css("tbody tr")) == 1 and not tab.is_visible("Remove Ann's tie to Acme")
    expect tab.count(css(".review")) == 3 and tab.count(css(".review button")) == 0
  })
}

test "an author who is editing a review as it's taken down keeps their words, and is told"
    with test_tabs {
  play(() => {
    it = club()
    review = reviewed(it.bo, it.silent, 1)
    tab = it.bo.open_tab("/products/{it.silent}?writing=true")
    tab.type("What did you think?", "On second thoughts, fine.")
    tab.set_network(:late_request(5s), only: "/_calls/reviews/change")
    tab.click("Publish")
    it.admin.send(Server.moderation.take_down_review(Seen.of(review), "Rude."))
    scenarios.wait(20s)
    expect tab.has_text(css("body"), "That review has been removed.")
    expect tab.value("What did you think?") == "On second thoughts, fine."
    expect ranking().has("Silent 5.00 #1 / none")
  })
}
