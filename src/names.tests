// Nobody takes another's name by adding invisible characters, or goes without a name or a reason.
import test_tabs { css, open_tab }
import server/scenarios { anonymous }
import ./account
import ./actions { declared, join_with_code, joined, listed, signed_in }
import ./catalog
import ./club { club }
import ./main { play }
import ./makers
import ./people
import ./readings { field_errors, log_size }
import ./ties

with scenarios, test_tabs

const taken = "Someone already has that name. Choose another."

test "nobody joins or is invited as another member with a blank or a hidden character" {
  play(() => {
    (admin, _) = (club().admin, joined("mary", shown_as: "Mary Ann"))
    for i, name in ["Ann\u{2800}", "Admin\u{fffc}", "Admin\u{fff9}", "Mary\u{2800}Ann"] {
      expect join_with_code("eve{i}", name).contains(taken)
      expect admin.send(Server.people.invite(name, "di@example.com", :member)) fails e
        and e.message == taken
    }

    for i, name in ["Anna", "דנה", "小明", "Ann A", "MaryAnn", "\u{410}nn"] {
      expect joined("new{i}", shown_as: name).send(Server.account.my_name()) == name
    }
  })
}

test "a name that's typed backward isn't turned round into another's" {
  play(() => {
    (it, _) = (club(), joined("dana", shown_as: "דנה"))
    _ = declared(joined("eve", shown_as: "ה\u{200e}נ\u{200e}ד"), it.acme, "2027-02-01")
    expect open_tab("/ties").texts(css("tbody a"))[0] == "הנד"
  })
}

test "a maker or a product isn't listed twice that way" {
  play(() => {
    it = club()
    expect it.admin.send(Server.catalog.add_maker("Acme\u{2800}")) fails e
      and e.message == "Acme is already listed."
    expect listed(it.admin, it.acme, "Red\u{fffc}") fails e
      and e.message == "Acme already has a product called Red."
  })
}

test "a member's form asks for a name, if nothing in it can be seen" {
  name = each(" ", "\u{202e}", "\u{2800}", "\u{3164}")
  play(() => {
    tab = open_tab("/sign-in", browser: "visitor")
    tab.click("Create an account")
    tab.type("Email", "eve@example.com")
    tab.type("Name", name)
    tab.type("Password", "a-password")
    tab.click("Join")
    expect field_errors(tab) == ["Enter a name of up to 100 characters."]
      and not tab.is_visible("Code")

    admin = signed_in("admin")
    office = admin.open_tab("/people")
    office.type("Their name", name)
    office.type("Their email", "eve@example.com")
    office.click("Invite")
    expect field_errors(office) == ["Enter a name of up to 100 characters."]
    expect admin.send(Server.people.list()).size == 1
  })
}

test "so do the forms for a maker and a product, whether it's new or renamed" {
  name = each(" ", "\u{202e}", "\u{2800}", "\u{3164}")
  play(() => {
    admin = signed_in("admin")
    _ = listed(admin, admin.send(Server.catalog.add_maker("Acme")), "Red")
    tab = admin.open_tab("/catalog")
    (opener, field, button) = each(
      (none, "New maker", "Add maker"),
      (some("Rename Acme"), "Maker's name", "Save"),
      (some("Add a product"), "Name", "Save product"),
      (some("Edit Red"), "Name", "Save product"),
    )

    if opener is some(label) { tab.click(label) }
    if opener == "Add a product" { tab.type("Maker", "Acme") }
    tab.type(field, name)
    tab.click(button)

    // A draft of a single text has no field for the server to name, so that's at the form's end.
    is_at_end = opener == "Rename Acme" and name != " "
    expect tab.texts(css(if is_at_end { ".form-error" } else { ".field-error" }))
      == ["Enter a name of up to 60 characters."]
    expect admin.send(Server.makers.list()).map(it => it.name) == ["Acme"]
    expect admin.send(Server.catalog.products()).map(it => it.details.name) == ["Red"]
  })
}

test "a tie isn't removed for a reason that can't be seen" {
  play(() => {
    it = club()
    tab = it.admin.open_tab("/ties")
    tab.click("Remove Ann's tie to Acme")
    tab.type("Reason", each(" ", "\u{202e}", "\u{3164}"))
    tab.click("Remove the tie")
    expect field_errors(tab) == ["Give a reason, in up to 300 characters."]
    expect anonymous().send(Server.ties.register()).any(tie => tie.id == it.anns_tie)
    expect log_size() == 0
  })
}
