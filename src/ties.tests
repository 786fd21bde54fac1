import calls { Seen }
import server/scenarios { TestClient, anonymous, wait }
import ./account { joined, signed_in }
import ./main { day, play }
import ./makers { Named }
import ./catalog

with scenarios

// Declares a tie, and returns its id.
pub fn declared(
  member: TestClient,
  maker_id: Str,
  on: Str,
  until: Str? = none,
  kind: TieKind = :sample,
  note: Note = "",
) -> Text {
  declaration = Declaration { maker_id, kind, first_day: day(on), last_day: until.map(day), note }
  member.send(Server.ties.declare(declaration))
}

fn acme() -> Text { signed_in("admin").send(Server.catalog.add_maker("Acme")) }

test "a tie can be from 1970 up to a year from today" {
  play(() => {
    (maker, ann) = (acme(), joined("ann"))
    _ = declared(ann, maker, "1970-01-01", until: "2028-03-01")
    _ = declared(ann, maker, "2028-03-01")
    expect declared(ann, maker, "1969-12-31") fails e and e.message == "Check the year."
    expect declared(ann, maker, "2028-03-02") fails e and e.field == "first_day"
    expect declared(ann, maker, "2027-01-01", until: "9999-12-31") fails e and e.field == "last_day"
    expect declared(ann, maker, "2027-01-02", until: "2027-01-01") fails e
      and e.message == "A tie can't end before it begins."
  })
}

test "a tie needs a member and a listed maker, which then can't be removed" {
  play(() => {
    (maker, ann) = (acme(), joined("ann"))
    expect declared(anonymous(), maker, "2027-01-01") fails e and e.kind is :signed_out
    expect declared(ann, "nobody", "2027-01-01") fails e and e.message == "That maker isn't listed."
    _ = declared(ann, maker, "2027-01-01")
    removing = Server.catalog.remove_maker(Seen.of(Named { id: maker, name: "Acme" }))
    expect signed_in("admin").send(removing) fails e
      and e.message == "Members have ties to Acme, so it can't be removed."
  })
}

test "the same tie can't be declared twice, even on another day" {
  play(() => {
    (maker, ann) = (acme(), joined("ann"))
    _ = declared(ann, maker, "2027-01-01")
    wait(24h)
    expect declared(ann, maker, "2027-01-01") fails e
      and e.message == "You've already declared that tie."
    _ = declared(ann, maker, "2027-01-01", kind: :paid_work)
    _ = declared(joined("bo"), maker, "2027-01-01")
  })
}

test "a member can declare 50 ties in a day, and more on the next" {
  play(() => {
    (maker, ann) = (acme(), joined("ann"))
    for year in 1971..=2020 { _ = declared(ann, maker, "{year}-01-01") }
    expect declared(ann, maker, "2027-01-01") fails e and e.message.contains("the rest tomorrow")
    wait(24h)
    _ = declared(ann, maker, "2027-01-01")
  })
}
