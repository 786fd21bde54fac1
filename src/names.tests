// Nobody takes another's name, even by adding invisible characters, or goes without a name or a
// reason.
import calls { Edit }
import test_tabs { css, open_tab }
import server/scenarios { anonymous, checkpoint }
import ./account
import ./actions { as_vendor, declared, join_with_code, joined, listed, mailed_code, signed_in }
import ./catalog
import ./club { club }
import ./main { admin_settings, play, play_with }
import ./makers
import ./partners
import ./people
import ./profiles
import ./readings { field_errors, id_by_email, id_of, log_size }
import ./requests
import ./state { SavedUserName }
import ./ties

with scenarios, test_tabs

// ## Members' names

const taken = "Someone already has that name. Choose another."

test "someone who joins under another account's name is asked for another" {
  play(() => {
    (admin, tab) = (club().admin, open_tab("/sign-in"))
    tab.click("Create an account")
    tab.type("Email", "eve@example.com")
    tab.type("Name", each("admin", "A\u{200b}nn"))
    tab.type("Password", "a-password")
    since = checkpoint()
    tab.click("Join")
    tab.type("Code", mailed_code("eve", since))
    tab.click("Join")
    expect admin.send(Server.people.list()).size == 4
    expect field_errors(tab) == [taken]

    tab.type("Name", "Ann K")  // The same code still works.
    tab.click("Join")
    expect tab.is_visible("My ties") and signed_in("eve").send(Server.account.my_name()) == "Ann K"
  })
}

test "nobody is invited under another account's name" {
  play(() => {
    (admin, since) = (club().admin, checkpoint())
    expect admin.send(Server.people.invite(" BO ", "di@example.com", :member)) fails e
      and e.field == "name"
      and e.message == taken
    scenarios.wait(1m)
    expect admin.send(Server.people.list()).size == 4
    expect since.outgoing_calls("MAIL di@example.com").is_empty()
  })
}

test "nobody joins or is invited as another member with a blank or a hidden character" {
  play(() => {
    (admin, _) = (club().admin, joined("mary", shown_as: "Mary Ann"))
    for i, name in ["Ann\u{2800}", "Admin\u{fffc}", "Admin\u{fff9}", "Mary\u{2800}Ann"] {
      expect join_with_code("eve{i}", name).contains(taken)
      expect admin.send(Server.people.invite(name, "di@example.com", :member)) fails e
        and e.message == taken
    }

    for i, name in ["Anna", "דנה", "小明", "Ann A", "MaryAnn", "\u{410}nn"] {
      expect joined("new{i}", shown_as: name).send(Server.account.my_name()) == name
    }
  })
}

test "inviting someone who has joined doesn't rename them" {
  play(() => {
    it = club()
    expect it.admin.send(Server.people.invite("Zed", "ann@example.com", :member)) fails _
    expect it.ann.send(Server.account.my_name()) == "Ann"
  })
}

test "an invitation holds its name, and can be sent again under it" {
  play(() => {
    admin = signed_in("admin")
    admin.send(Server.people.invite("Di", "di@example.com", :member))
    admin.send(Server.people.invite("Di", "di@example.com", :member))
    expect admin.send(Server.people.invite("Admin", "di@example.com", :member)) fails _

    namesake = Server.people.invite("Di", "other@example.com", :member)
    expect admin.send(namesake) fails _
    admin.send(Server.people.withdraw(id_by_email(admin, "di")))
    admin.send(namesake)
    expect admin.send(Server.people.list()).map(it => it.name).sorted() == ["Admin", "Di"]
  })
}

test "a disabled member keeps their name, and deleting an invitation frees one" {
  play(() => {
    office = club().admin.open_tab("/people")
    signing_in = Server.account.sign_in("bo@example.com", "a-password")
    office.click("Disable Bo@example.com")
    expect anonymous().send(signing_in) fails _
    expect join_with_code("eve", "Bo").contains(taken)
    office.click("Enable Bo@example.com")
    expect signed_in("Bo").send(Server.account.my_name()) == "Bo"

    office.type("Their name", "Di")
    office.type("Their email", "di@example.com")
    office.click("Invite")
    expect join_with_code("flo", "Di").contains(taken)
    office.click("Delete di@example.com")
    expect joined("gus", shown_as: "Di").send(Server.account.my_name()) == "Di"
    expect log_size() == 0
  })
}

test "an admin who is added by the settings isn't refused, and both namesakes carry on" {
  play_with([], () => {
    _ = joined("eve", shown_as: "Admin")
    for _ in 0..2 {
      scenarios.kill()
      scenarios.start(admin_settings)
      for name in ["admin", "eve"] {
        expect signed_in(name).send(Server.account.my_name()) == "Admin"
      }
    }
  })
}

// ## Makers' and products' names

test "two makers can't have the same name, whatever the capitals or spacing" {
  play(() => {
    admin = signed_in("admin")
    acme = admin.send(Server.catalog.add_maker("Acme Keys"))
    bolt = admin.send(Server.catalog.add_maker("Bolt"))
    expect admin.send(Server.catalog.add_maker(" acme  KEYS")) fails e
      and e.message == "Acme Keys is already listed."
    expect admin.send(Server.catalog.rename_maker(bolt, Edit.of("Bolt", "acme keys"))) fails e
      and e.message == "Acme Keys is already listed."

    _ = admin.send(Server.catalog.rename_maker(acme, Edit.of("Acme Keys", "acme keys")))
    expect anonymous().send(Server.makers.list()).map(it => it.name) == ["acme keys", "Bolt"]
  })
}

test "a product needs a name that's new for its maker" {
  play(() => {
    admin = signed_in("admin")
    acme = admin.send(Server.catalog.add_maker("Acme"))
    _ = listed(admin, acme, "Red")
    _ = listed(admin, admin.send(Server.catalog.add_maker("Bolt")), "Red")
    expect listed(admin, acme, "RED") fails e
      and e.message == "Acme already has a product called Red."
  })
}

test "a name that's pasted with an odd space or an invisible mark is still the same name" {
  play(() => {
    admin = signed_in("admin")
    acme = admin.send(Server.catalog.add_maker("Acme Keys"))
    _ = listed(admin, acme, "Acme Keys")
    pasted: Name =
      each("Acme\u{a0}Keys", "Acme\u{3000}Keys", "Acme Keys\u{200b}", "Ac\u{ad}me Keys")
    expect admin.send(Server.catalog.add_maker(pasted)) fails e
      and e.message == "Acme Keys is already listed."
    expect listed(admin, acme, pasted) fails e
      and e.message == "Acme Keys already has a product called Acme Keys."
  })
}

test "a maker or a product isn't listed twice with a blank or a hidden character" {
  play(() => {
    it = club()
    expect it.admin.send(Server.catalog.add_maker("Acme\u{2800}")) fails e
      and e.message == "Acme is already listed."
    expect listed(it.admin, it.acme, "Red\u{fffc}") fails e
      and e.message == "Acme already has a product called Red."
  })
}

// ## Names and reasons with nothing visible

test "a member's form asks for a name, if nothing in it can be seen" {
  name = each(" ", "\u{202e}", "\u{2800}", "\u{3164}")
  play(() => {
    tab = open_tab("/sign-in", browser: "visitor")
    tab.click("Create an account")
    tab.type("Email", "eve@example.com")
    tab.type("Name", name)
    tab.type("Password", "a-password")
    tab.click("Join")
    expect field_errors(tab) == ["Enter a name of up to 100 characters."]
      and not tab.is_visible("Code")

    admin = signed_in("admin")
    office = admin.open_tab("/people")
    office.type("Their name", name)
    office.type("Their email", "eve@example.com")
    office.click("Invite")
    expect field_errors(office) == ["Enter a name of up to 100 characters."]
    expect admin.send(Server.people.list()).size == 1
  })
}

test "so do the forms for a maker and a product, whether it's new or renamed" {
  name = each(" ", "\u{202e}", "\u{2800}", "\u{3164}")
  play(() => {
    admin = signed_in("admin")
    _ = listed(admin, admin.send(Server.catalog.add_maker("Acme")), "Red")
    tab = admin.open_tab("/catalog")
    (opener, field, button) = each(
      (none, "New maker", "Add maker"),
      (some("Rename Acme"), "Maker's name", "Save"),
      (some("Add a product"), "Name", "Save product"),
      (some("Edit Red"), "Name", "Save product"),
    )

    if opener is some(label) { tab.click(label) }
    if opener == "Add a product" { tab.type("Maker", "Acme") }
    tab.type(field, name)
    tab.click(button)

    // A draft of a single text has no field for the server to name, so that's at the form's end.
    is_at_end = opener == "Rename Acme" and name != " "
    expect tab.texts(css(if is_at_end { ".form-error" } else { ".field-error" }))
      == ["Enter a name of up to 60 characters."]
    expect admin.send(Server.makers.list()).map(it => it.name) == ["Acme"]
    expect admin.send(Server.catalog.products()).map(it => it.details.name) == ["Red"]
  })
}

test "a tie isn't removed for a reason that can't be seen" {
  play(() => {
    it = club()
    tab = it.admin.open_tab("/ties")
    tab.click("Remove Ann's tie to Acme")
    tab.type("Reason", each(" ", "\u{202e}", "\u{3164}"))
    tab.click("Remove the tie")
    expect field_errors(tab) == ["Give a reason, in up to 300 characters."]
    expect anonymous().send(Server.ties.register()).any(tie => tie.id == it.anns_tie)
    expect log_size() == 0
  })
}

test "nor is a review taken down, a partner removed, or a request made or answered" {
  play(() => {
    it = club()
    it.admin.send(Server.partners.add(it.red, it.bolt, as_vendor))
    cys_job = anonymous().send(Server.profiles.page(id_of(it.cy))).ties[0].id
    it.cy.send(Server.requests.ask(cys_job, "A slip."))
    for (member, address, opener, button) in [
      (it.admin, "/products/{it.red}", "Take down Bo's review of Red", "Take it down"),
      (it.admin, "/products/{it.red}", "Remove Bolt", "Remove partner"),
      (it.ann, "/ties", "Ask to remove your tie to Acme", "Send request"),
      (it.admin, "/ties", "Keep Cy's tie to Bolt", "Keep the tie"),
    ] {
      tab = member.open_tab(address, browser: opener)
      tab.click(opener)
      tab.type("Reason", "\u{3164}")
      tab.click(button)
      expect field_errors(tab) == ["Give a reason, in up to 300 characters."]
    }

    expect log_size() == 1 and it.admin.send(Server.requests.waiting()).size == 1
  })
}

// ## The order of names

test "names are listed without regard to capitals or a hidden mark, but a space counts" {
  play(() => {
    it = club()
    for name in ["bolt 2", "ab", "B\u{200b}ay", "A Z"] {
      company = it.admin.send(Server.catalog.add_maker(Name(name)))
      it.admin.send(Server.partners.add(it.red, company, as_vendor))
    }

    tab = open_tab("/makers")
    expect tab.texts(css("tbody a")) == ["A Z", "ab", "Acme", "B\u{200b}ay", "Bolt", "bolt 2"]
    tab.visit("/products/{it.red}")
    expect tab.texts(css(".partners a")) == ["A Z", "ab", "B\u{200b}ay", "bolt 2"]
  })
}

// ## How a member's name is shown

test "a name that's typed backward isn't turned round into another's" {
  play(() => {
    (it, _) = (club(), joined("dana", shown_as: "דנה"))
    _ = declared(joined("eve", shown_as: "ה\u{200e}נ\u{200e}ד"), it.acme, "2027-02-01")
    expect open_tab("/ties").texts(css("tbody a"))[0] == "הנד"
  })
}

fn as_shown(name: Str) -> Text {
  var db = State {}
  db.names.insert("eve", SavedUserName(name))
  access.name_of(db, "eve")
}

// The invisible characters whose Bidi_Class in Unicode's data is L, R or AL, or a separator of
// paragraphs or segments, and one of each direction that's unassigned.
const directed: Text = "\u{61c}\u{200e}\u{200f}\u{115f}\u{1160}\u{3164}\u{ffa0}\u{2800}\u{13430}"
  + "\u{13441}\u{1d159}\t\n\u{b}\r\u{1c}\u{1d}\u{1e}\u{1f}\u{85}\u{2029}\u{378}\u{fb37}"

test "nothing invisible changes the order in which a name's letters or words are drawn" {
  (first, second) = each(("כהן", "דנה"), ("علي", "رضا"), ("ދިވެހި", "ބަސް"), ("𞤀𞤣", "𞤤𞤢"))
  for c in directed.chars { expect as_shown("{first}{c}{second}") == "{first}{second}" }
  expect as_shown("\u{200f}2 1 Ann") == "2 1 Ann"
}

test "a name keeps its spaces, and what joins its letters or makes up an emoji" {
  name = each("דנה כהן", "علی\u{200c}رضا", "דנה\u{a0}❤\u{fe0f}", "דנה 👩\u{200d}💻", "Ann\u{2800}")
  expect as_shown(name) == name
}
