import calls { Seen }
import test_tabs { BrowserTab, css, open_tab }
import server/scenarios { anonymous, wait }
import ./actions { declared, hired, joined, listed, listed_acme, reviewed, signed_in, skip_to }
import ./catalog
import ./club { club }
import ./main { day, play }
import ./readings { field_errors, figures, id_of, table_rows }
import ./shown { Named }

with scenarios

test "a tie can be from 1970 up to a year from today" {
  play(() => {
    (maker, ann) = (listed_acme(), joined("ann"))
    _ = declared(ann, maker, "1970-01-01", until: "2028-03-01")
    _ = declared(ann, maker, "2028-03-01")
    expect declared(ann, maker, "1969-12-31") fails e and e.message == "Check the year."
    expect declared(ann, maker, "2028-03-02") fails e and e.field == "first_day"
    expect declared(ann, maker, "2027-01-01", until: "9999-12-31") fails e
      and e.field == "length.until"
    expect declared(ann, maker, "2027-01-02", until: "2027-01-01") fails e
      and e.message == "A tie can't end before it begins."
  })
}

test "on February 29, a tie can run to the next February 28" {
  play(() => {
    it = club()
    skip_to("2028-02-29")
    bo = signed_in("Bo")
    _ = declared(bo, it.bolt, "2029-02-28")
    _ = declared(bo, it.bolt, "2028-01-01", until: "2029-02-28")
    expect declared(bo, it.bolt, "2029-03-01") fails e
      and e.message == "That's over a year from now."
    expect declared(bo, it.bolt, "2028-01-01", until: "2029-03-01") fails e
      and e.message == "That's over a year from now."
  })
}

test "a day that's wrong in two ways gets the more telling refusal" {
  play(() => {
    it = club()
    expect declared(it.bo, it.bolt, "2027-01-01", until: "1969-12-31") fails e
      and e.message == "A tie can't end before it begins."
    expect hired(it.bo, it.bolt, "2028-03-02") fails e
      and e.message == "That's over a year from now."
    expect hired(it.bo, it.bolt, "2028-03-01") fails e
      and e.message == "A tie that's still going has to have begun."
  })
}

test "a tie that's still going begins today or earlier" {
  play(() => {
    (maker, ann) = (listed_acme(), joined("ann"))
    _ = hired(ann, maker, "2027-03-01")
    expect hired(ann, maker, "2027-03-02") fails e and e.field == "first_day"
    expect hired(ann, maker, "1969-12-31") fails e and e.message == "Check the year."
  })
}

test "a caller who skips the page still has to say how long a job lasted" {
  play(() => {
    (maker, ann) = (listed_acme(), joined("ann"))
    for (length, status) in [("", 400), (`,"length":null`, 400), (`,"length":"still_going"`, 200)] {
      body = `{"declaration":{"maker_id":"ID","kind":"paid_work","first_day":"2023-05-01"LENGTH}}`
        .replace("LENGTH", length)
        .replace("ID", maker)
      expect ann.post("/_calls/ties/declare", body).status() == status
    }
  })
}

test "a tie needs a member and a listed maker, which then can't be removed" {
  play(() => {
    (maker, ann) = (listed_acme(), joined("ann"))
    expect declared(anonymous(), maker, "2027-01-01") fails e and e.kind is :signed_out
    expect declared(ann, "nobody", "2027-01-01") fails e and e.message == "That maker isn't listed."
    _ = declared(ann, maker, "2027-01-01")
    removing = Server.catalog.remove_maker(Seen.of(Named { id: maker, name: "Acme" }))
    expect signed_in("admin").send(removing) fails e
      and e.message == "Members have ties to Acme, so it can't be removed."
  })
}

test "the same tie can't be declared twice, even on another day" {
  play(() => {
    (maker, ann) = (listed_acme(), joined("ann"))
    _ = declared(ann, maker, "2027-01-01")
    wait(24h)
    expect declared(ann, maker, "2027-01-01") fails e
      and e.message == "You've already declared that tie."
    _ = declared(ann, maker, "2027-01-01", kind: :paid_work)
    _ = declared(joined("bo"), maker, "2027-01-01")
  })
}

test "notes are compared as names are, and one with nothing visible is the same as none" {
  play(() => {
    it = club()
    for (note, is_new) in [
      ("Base kit", true),
      ("Base kit ", false),
      ("base  KIT", false),
      ("Novelties", true),
      ("", true),
      (" ", false),
      ("\u{202e}", false),
    ] {
      declaring = Server.ties.declare(Declaration {
        maker_id: it.acme,
        kind: :gift,
        first_day: day("2026-12-01"),
        length: :one_day,
        note: Note(note),
      })

      if is_new {
        _ = it.cy.send(declaring)
      } else {
        expect it.cy.send(declaring) fails e and e.message == "You've already declared that tie."
      }
    }

    gifts =
      anonymous().send(Server.ties.register()).filter(tie => tie.period.first == day("2026-12-01"))
    expect gifts.map(tie => tie.note) == ["", "Novelties", "Base kit"]
  })
}

test "a note with nothing visible isn't shown as empty quotes" with test_tabs {
  play(() => {
    _ = declared(joined("ann"), listed_acme(), "2027-01-01", note: "\u{2800}")
    expect open_tab("/ties").texts(css("tbody td:nth-child(3)")) == ["Free sample"]
  })
}

test "a member can declare 50 ties in a day, and more on the next" {
  play(() => {
    (maker, ann) = (listed_acme(), joined("ann"))
    for year in 1971..=2020 { _ = declared(ann, maker, "{year}-01-01") }
    expect declared(ann, maker, "2027-01-01") fails e and e.message.contains("the rest tomorrow")
    wait(24h)
    _ = declared(ann, maker, "2027-01-01")
  })
}

// ## Through the page

test "a member sees what a tie will mark, and then declares it" with test_tabs {
  play(() => {
    it = club()
    tab = it.bo.open_tab("/products/{it.caps}")
    tab.click("Declare a tie")
    tab.type("Kind of tie", "Paid work")
    tab.type("Date", "2025-01-01")
    tab.type("How long", "One day")
    expect tab.texts(css("form .mark"))
      == ["This marks your Acme reviews from Jan 1, 2024 to Jan 1, 2026. You have none so far."]
    tab.type("How long", "Until a date")
    tab.type("Until", "2024-06-30")
    tab.click("Declare")
    expect field_errors(tab) == ["A tie can't end before it begins."]
    tab.type("Until", "2026-06-30")
    expect tab.texts(css("form .mark")) == [
      "This marks your Acme reviews from Jan 1, 2024 to Jun 30, 2027. So far that's Red and Caps.",
    ]
    expect tab.texts(css("dd.figure")) == ["4.00", "3.00"]

    tab.click("Declare")
    expect tab.texts(css("dd.figure")) == ["4.00", "–"]
    tab.click("My ties")
    expect tab.is_visible("3 reviews, 2 marked · 2 ties")
  })
}

test "someone who still works for a maker isn't independent" with test_tabs {
  play(() => {
    it = club()
    tab = it.bo.open_tab("/products/{it.red}")
    tab.click("Declare a tie")
    tab.type("Kind of tie", "Paid work")
    tab.type("Date", "2023-05-01")
    tab.click("Declare")
    expect anonymous().send(Server.ties.register()).size == 3
    expect tab.count(css(".field-error")) == 1 and not tab.is_visible(css("form .mark"))

    tab.type("How long", "Still going")
    expect tab.texts(css("form .mark"))
      == ["This marks your Acme reviews from May 1, 2022, with no end. So far that's Red and Caps."]
    tab.click("Declare")
    expect figures(tab)[2..] == ["4.00", "1 review"]
    expect tab.texts(css("dd.figure")) == ["4.33", "4.00"] and tab.is_visible("All (3)")

    visitor = open_tab("/products/{it.caps}")
    expect visitor.texts(css("dd.figure")) == ["4.00", "–"]
    for product in [it.red, it.caps] {
      visitor.visit("/products/{product}")
      expect visitor.texts(css(".mark p"))[0]
        == "Acme (maker) · Paid work, May 1, 2023, still going"
    }

    for address in ["/ties", "/members/{id_of(it.bo)}", "/makers/{it.acme}"] {
      visitor.visit(address)
      row = "Paid work | May 1, 2023, still going | May 1, 2022, with no end | Mar 1, 2027"
      expect table_rows(visitor).count(found => found.ends_with(row)) == 1
    }
  })
}

// What a member can say about a tie from May 1, 2023, and the dates that should then be shown.
table Answer  | choice: Str    | dates: Str {
  nothing     | ""             | "May 1, 2023"
  one_day     | "One day"      | "May 1, 2023"
  until       | "Until a date" | "May 1, 2023 to Jun 30, 2026"
  still_going | "Still going"  | "May 1, 2023, still going"
}

test "a tie lasts as long as its member says, and a job's length is never guessed" with test_tabs {
  (kind, answer) = (TieKind.all[each(0..TieKind.all.size)], Answer.all[each(0..Answer.all.size)])
  set_time_limit(2m)
  play(() => {
    ann = joined("ann")
    _ = reviewed(ann, listed(signed_in("admin"), listed_acme(), "Red"), 5)
    tab = ann.open_tab("/members/{id_of(ann)}")
    tab.click("Declare a tie")
    tab.type("Maker", "Acme")
    tab.type("Kind of tie", "Gift")  // What's assumed of a gift mustn't carry over to a job.
    tab.type("Kind of tie", kind.label)
    tab.type("Date", "2023-05-01")
    if answer is not :nothing { tab.type("How long", answer.choice) }
    if answer is :until { tab.type("Until", "2026-06-30") }
    tab.click("Declare")

    is_refused = answer is :nothing and kind is :paid_work | :sponsorship
    expect tab.texts(css("tbody td:nth-child(3)")).join("")
      == if is_refused { "" } else { answer.dates }
    expect tab.is_visible("Marked (1)") == (answer is :until | :still_going)
  })
}

test "a mistaken date is explained, and a lost reply doesn't declare twice" with test_tabs {
  play(() => {
    _ = listed_acme()
    tab = joined("ann").open_tab("/")
    tab.click("My ties")
    tab.click("Declare a tie")
    tab.type("Maker", "Acme")
    tab.type("Kind of tie", "Gift")
    tab.type("Date", "2072-01-01")
    tab.click("Declare")
    expect field_errors(tab) == ["That's over a year from now."]

    tab.type("Date", "2027-01-01")
    tab.set_network(:lost_reply(1), only: "/_calls/ties/declare")
    tab.click("Declare")
    wait(45s)
    expect table_rows(tab)
      == ["Acme | Gift | Jan 1, 2027 | Jan 1, 2026 to Jan 1, 2028 | Mar 1, 2027 | Mistake?"]
    expect not tab.is_visible(css("dialog"))
  })
}

test "a visitor reads and searches every tie, with the latest first" with test_tabs {
  play(() => {
    _ = club()
    tab = open_tab("/ties")
    expect tab.texts(css("tbody a")) == ["Ann", "Acme", "Bo", "Acme", "Cy", "Bolt"]
    expect not tab.is_visible("Declare a tie")
    tab.type("Search ties", "ninety")
    expect tab.texts(css("tbody a")) == ["Ann", "Acme"]
  })
}

// The member and the maker of each tie that the search finds.
fn found_by(tab: BrowserTab, search: Str) -> List<Text> {
  tab.type("Search ties", search)
  tab.texts(css("tbody a"))
}

test "a search finds a tie by its dates, as the When column shows them" with test_tabs {
  play(() => {
    it = club()
    job = hired(it.bo, it.bolt, "2025-01-01")
    tab = open_tab("/ties")
    expect found_by(tab, "still going") == ["Bo", "Bolt"]
    expect found_by(tab, "Bolt 2026") == ["Cy", "Bolt"]
    expect found_by(tab, "Jun 1, 2025 to Mar 1, 2026") == ["Cy", "Bolt"]
    expect found_by(tab, "Jan 15") == ["Ann", "Acme"]
    tab.type("Search ties", "")
    expect tab.texts(css("tbody td:nth-child(4)"))
      == ["Jan 15, 2027", "Feb 28, 2026", "Jun 1, 2025 to Mar 1, 2026", "Jan 1, 2025, still going"]

    it.bo.send(Server.ties.end(job, day("2027-03-01")))
    wait(10s)
    expect found_by(tab, "still going") == [] and found_by(tab, "last day given") == ["Bo", "Bolt"]
  })
}

type DaysAgo = Int where 0 <= it <= 900
type Shape = one_day | dated | still_going | ended

test "whatever a tie's dates, a search for a cell finds just the rows that show its words" (
  drawn: [(Shape, DaysAgo, DaysAgo); 3],
) with test_tabs {
  set_time_limit(2m)
  play(() => {
    (maker, ann) = (listed_acme(), joined("ann"))
    for i, (shape, a, b) in drawn {
      first_day = day("2027-03-01").plus_days(-max(a, b)) else never
      last_day = day("2027-03-01").plus_days(-min(a, b)) else never
      length = match shape {
        :one_day => Length.one_day
        :dated => :until(last_day)
        :still_going | :ended => :still_going
      }

      declaration = Declaration { maker_id: maker, kind: TieKind.all[i], first_day, length }
      id = ann.send(Server.ties.declare(declaration))
      if shape is :ended { ann.send(Server.ties.end(id, last_day)) }
    }

    // The days that a tie marks aren't searched, or a year would find the ties on either side.
    (tab, searched) = (open_tab("/ties"), css("tbody td:not(:nth-child(5))"))
    cells = tab.texts(searched)
    for search in Set.of(cells) {
      tab.type("Search ties", search)
      showing = cells.chunks(5).filter(row => {
        search.lower_ascii().words().list().all(word => row.join(" ").lower_ascii().contains(word))
      })

      expect tab.texts(searched) == showing.flat_map(row => row.map(it => it))
    }
  })
}
