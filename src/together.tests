// Several people acting at once, and a server that stops partway.
import calls { Edit, Seen }
import tasks
import server/scenarios { Call, anonymous, checkpoint, kill, power_loss, start }
import ./account
import ./actions { as_vendor, hired, invited, listed, mailed_code }
import ./catalog { Details }
import ./club { club, club_with_dock }
import ./main { day, play }
import ./makers
import ./moderation
import ./partners
import ./people
import ./products
import ./readings { listing, log_size, marked, partner_log, partners_of, period_of, ranking }
import ./requests
import ./reviews { Opinion }
import ./shown { Named }
import ./state { Name }
import ./ties { Declaration }

with scenarios

// Sends the calls at the same time, and returns which of them worked. None may break the server.
fn race(sent: [Call]) -> List<Bool> {
  statuses = tasks.map_index(sent.size, i => sent[i].send().status())
  expect statuses.all(status => status < 500)
  statuses.map(status => status < 300)
}

fn gift_from(maker_id: Str) -> Declaration {
  Declaration { maker_id, kind: :gift, first_day: day("2027-02-01"), length: :one_day }
}

const praise = Opinion { stars: 5, text: "Lovely." }

test "a review that's sent twice while its tie is being declared is saved once, and marked" {
  play(() => {
    it = club()
    simulate(only: [], () => {
      writing = it.bo.new_call(Server.reviews.write(it.silent, praise))
      worked = race([writing, writing, it.bo.new_call(Server.ties.declare(gift_from(it.bolt)))])
      expect worked[0] != worked[1] and worked[2]
      silent = anonymous().send(Server.products.page(it.silent)).standing
      expect silent.all.count == 2 and silent.independent.count == 0
    })
  })
}

test "two moderators remove a tie while its member asks them to, and it's logged once" {
  play(() => {
    (it, (mo, _)) = (club(), invited("mo", :moderator))
    simulate(only: [], () => {
      removing = Server.moderation.remove_tie(it.anns_tie, "She paid.")
      asking = Server.requests.ask(it.anns_tie, "I paid.")
      worked = race([it.admin.new_call(removing), mo.new_call(removing), it.ann.new_call(asking)])
      expect worked[0] != worked[1]
      expect log_size() == 1 and mo.send(Server.requests.waiting()).is_empty()
    })
  })
}

test "a tie that's ended twice while it's being removed is logged with the dates that it had" {
  play(() => {
    it = club()
    job = hired(it.bo, it.acme, "2023-05-01")
    simulate(only: [], () => {
      ending = it.bo.new_call(Server.ties.end(job, day("2027-03-01")))
      worked =
        race([ending, ending, it.admin.new_call(Server.moderation.remove_tie(job, "A slip."))])
      expect worked[2] and not (worked[0] and worked[1])
      expect anonymous().send(Server.moderation.log())[0].action is :removed_tie(logged)
        and (logged.period.last is not none) == (worked[0] or worked[1])
    })
  })
}

test "of two last days that are sent at once, the one that's accepted is saved" {
  play(() => {
    it = club()
    (job, days) = (hired(it.bo, it.bolt, "2025-01-01"), [day("2027-02-01"), day("2027-02-15")])
    simulate(only: [], () => {
      worked = race(days.map(last => it.bo.new_call(Server.ties.end(job, last))))
      expect worked[0] != worked[1] and period_of(job).last == days[if worked[0] { 0 } else { 1 }]
    })
  })
}

test "two jobs that each keep a review marked can't both be ended long ago, even at once" {
  play(() => {
    it = club()
    jobs = [hired(it.bo, it.bolt, "2024-01-01"), hired(it.bo, it.bolt, "2025-01-01")]
    simulate(only: [], () => {
      worked = race(jobs.map(job => it.bo.new_call(Server.ties.end(job, day("2025-06-30")))))
      expect worked[0] != worked[1] and marked(it.blue) == ["Cy", "Bo"]
    })
  })
}

test "a product or a maker is either removed or used, and never both" {
  play(() => {
    it = club()
    (green, cog) =
      (listed(it.admin, it.acme, "Green"), it.admin.send(Server.catalog.add_maker("Cog")))
    seen = Seen.of(listing(it.admin, green))
    simulate(only: [], () => {
      worked = race([
        it.admin.new_call(Server.catalog.remove_product(seen)),
        it.ann.new_call(Server.reviews.write(green, praise)),
        it.admin.new_call(Server.catalog.remove_maker(Seen.of(Named { id: cog, name: "Cog" }))),
        it.bo.new_call(Server.ties.declare(gift_from(cog))),
      ])
      expect worked[0] != worked[1] and worked[2] != worked[3]
    })
  })
}

test "a company that's added twice, made the maker and removed at once ends up as just one of those" {
  play(() => {
    (it, (mo, _)) = (club(), invited("mo", :moderator))
    cog = it.admin.send(Server.catalog.add_maker("Cog"))
    details = listing(it.admin, it.blue).details
    simulate(only: [], () => {
      adding = Server.partners.add(it.blue, cog, as_vendor)
      worked = race([
        it.admin.new_call(adding),
        mo.new_call(adding),
        mo.new_call(Server.catalog.edit_product(it.blue, Edit.of(details, Details {
          ..details,
          maker_id: cog,
        }))),
        it.admin.new_call(Server.catalog.remove_maker(Seen.of(Named { id: cog, name: "Cog" }))),
      ])
      expect worked.count(did => did) == 1
      added = worked[..2].count(did => did)
      expect partners_of(it.blue).size == added and partner_log().size == added
    })
  })
}

test "two moderators add a 20th partner while the product is edited, and it keeps just one of them" {
  play(() => {
    (it, (mo, _)) = (club(), invited("mo", :moderator))
    shops =
      List.filled_by(21, i => mo.send(Server.catalog.add_maker(Name.of("Shop {i}") else never)))
    for shop in shops[..19] { mo.send(Server.partners.add(it.blue, shop, as_vendor)) }
    details = listing(it.admin, it.blue).details
    simulate(only: [], () => {
      worked = race([
        it.admin.new_call(Server.partners.add(it.blue, shops[19], as_vendor)),
        mo.new_call(Server.partners.add(it.blue, shops[20], as_vendor)),
        mo.new_call(Server.catalog.edit_product(it.blue, Edit.of(details, Details {
          ..details,
          color: :blue,
        }))),
      ])
      expect worked[0] != worked[1] and worked[2]
      expect partners_of(it.blue).size == 20 and partner_log().size == 20
    })
  })
}

test "a partner is added and logged together, even if the server crashes or its disk fails" {
  play(() => {
    (it, dock) = club_with_dock()
    adding = Server.partners.add(it.blue, dock, as_vendor)
    same_call = it.admin.with_header("idempotency-key", "adding")
    _ = simulate(() => same_call.post_call(adding))
    expect partners_of(it.blue).size == partner_log().size
    same_call.send(adding)
    expect partner_log().size == 1 and marked(it.blue) == ["Cy", "Bo"]
  })
}

test "of those who take a name at the same time, one gets it" {
  play(() => {
    (admin, since) = (club().admin, checkpoint())
    anonymous().send(Server.account.join("Di", "di@example.com", "a-password", none))
    joining = Server.account.join("Di", "di@example.com", "a-password", mailed_code("di", since))
    simulate(only: [], () => {
      worked = race([
        anonymous().new_call(joining),
        admin.new_call(Server.people.invite("DI", "ed@example.com", :member)),
        admin.new_call(Server.people.invite("di", "flo@example.com", :member)),
      ])
      expect worked.count(it => it) == 1 and admin.send(Server.people.list()).size == 5
    })
  })
}

test "of two ties or two makers that look the same and are sent at once, one is saved" {
  play(() => {
    it = club()
    simulate(only: [], () => {
      worked = race([
        it.cy.new_call(Server.ties.declare(Declaration { ..gift_from(it.acme), note: "Base kit" })),
        it.cy.new_call(Server.ties.declare(Declaration {
          ..gift_from(it.acme),
          note: "base kit ",
        })),
        it.admin.new_call(Server.catalog.add_maker("Dock")),
        it.admin.new_call(Server.catalog.add_maker("Dock\u{2800}")),
      ])
      expect worked[0] != worked[1] and worked[2] != worked[3]
      expect anonymous().send(Server.ties.register()).size == 4
        and anonymous().send(Server.makers.list()).size == 3
    })
  })
}

test "a tie is removed and logged together, even if the server crashes or its disk fails" {
  play(() => {
    it = club()
    removing = Server.moderation.remove_tie(it.anns_tie, "She paid.")
    same_call = it.admin.with_header("idempotency-key", "removal")
    _ = simulate(() => same_call.post_call(removing))
    expect anonymous().send(Server.ties.register()).size + log_size() == 3
    same_call.send(removing)
    expect log_size() == 1 and ranking().has("Red 4.33 #2 / 4.33 #2")
  })
}

test "the ranking is the same after a restart or a power cut" {
  play(() => {
    _ = club()
    before = ranking()
    if each(true, false) { kill() } else { power_loss() }
    start([])
    expect ranking() == before
  })
}
