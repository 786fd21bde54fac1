import test_tabs { css, open_tab }
import server/scenarios { anonymous }
import ./actions { joined, listed, signed_in }
import ./main { play }
import ./makers
import ./readings { listing }

with scenarios

test "a product needs a listed maker" {
  play(() => {
    admin = signed_in("admin")
    expect listed(admin, "nobody", "Blue") fails e and e.message == "That maker isn't listed."
  })
}

test "a maker can be removed once its products have been" {
  play(() => {
    admin = signed_in("admin")
    acme = admin.send(Server.catalog.add_maker("Acme"))
    red = listed(admin, acme, "Red")
    removing = Server.catalog.remove_maker(Seen.of(Named { id: acme, name: "Acme" }))
    expect admin.send(removing) fails e
      and e.message == "Acme has products, so it can't be removed."
    admin.send(Server.catalog.remove_product(Seen.of(listing(admin, red))))
    admin.send(removing)
    expect admin.send(Server.makers.list()).is_empty()
  })
}

test "a product isn't edited or removed from a screen that's out of date" {
  play(() => {
    admin = signed_in("admin")
    seen = listing(admin, listed(admin, admin.send(Server.catalog.add_maker("Acme")), "Red"))
    renaming = Edit.of(seen.details, Details { ..seen.details, name: "Ruby" })
    _ = admin.send(Server.catalog.edit_product(seen.id, renaming))

    recoloring = Edit.of(seen.details, Details { ..seen.details, color: :pink })
    expect admin.send(Server.catalog.edit_product(seen.id, recoloring)) fails e
      and e.code == "changed_elsewhere"
    expect admin.send(Server.catalog.remove_product(Seen.of(seen))) fails e
      and e.code == "changed_elsewhere"
    expect listing(admin, seen.id).details == Details { ..seen.details, name: "Ruby" }
  })
}

test "members and visitors can't list anything" {
  play(() => {
    adding = Server.catalog.add_maker("Acme")
    expect joined("ann").send(adding) fails e and e.kind is :forbidden
    expect anonymous().send(adding) fails e and e.kind is :signed_out
  })
}

// ## Through the page

test "a moderator lists a product, corrects it and removes it" with test_tabs {
  play(() => {
    tab = signed_in("admin").open_tab("/")
    tab.click("Catalog")
    expect tab.is_disabled("Add a product") and tab.is_visible("Add a maker first.")
    tab.type("New maker", "Acme")
    tab.click("Add maker")
    tab.click("Add a product")
    tab.type("Name", "Red")
    tab.type("Maker", "Acme")
    tab.click("Save product")
    expect tab.texts(css("tbody td")) == ["Red", "Acme", "Switch", ""]

    tab.click("Edit Red")
    tab.type("Kind", "Keycaps")
    tab.click("Save product")
    tab.click("Rename Acme")
    tab.type("Maker's name", "Apex")
    tab.click("Save")
    expect tab.texts(css("tbody td")) == ["Red", "Apex", "Keycaps", ""]

    for name in ["Red", "Apex"] {
      tab.click("Remove {name}")
      tab.click("Remove")
    }

    expect tab.is_visible("Add a maker first.")
  })
}

test "the catalog's screen is only for moderators" with test_tabs {
  play(() => {
    tab = joined("ann").open_tab("/catalog")
    expect not tab.is_visible("Catalog") and not tab.is_visible("Add maker")
    expect open_tab("/catalog").is_visible("Welcome back")
  })
}
