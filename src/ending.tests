// A member says which day their tie ended.
import calls { Seen }
import test_tabs { BrowserTab, css, open_tab }
import server/scenarios { TestClient, anonymous, kill, start, wait }
import ../share/period { Period }
import ./actions {
  as_vendor, change_stars, declared, hired, joined, listed, listed_acme, reviewed, sign_in_by_form,
  signed_in, skip_to, vendor_for,
}
import ./catalog
import ./club { Club, club, club_with_vendor }
import ./main { day, play }
import ./moderation
import ./partners
import ./profiles
import ./readings {
  figures, id_of, log_size, marked, period_of, review_of, seen_review, table_rows,
}
import ./reviews
import ./ties { Declaration }

with scenarios, test_tabs

// The usual club, and the id of Bo's job with Bolt, which is still going and marks his review of
// Blue.
fn club_with_job() -> (Club, Text) {
  it = club()
  (it, hired(it.bo, it.bolt, "2025-01-01"))
}

fn end(member: TestClient, tie_id: Str, last_day: Str) {
  member.send(Server.ties.end(tie_id, day(last_day)))
}

fn open_form(member: TestClient, company: Str) -> BrowserTab {
  tab = member.open_tab("/members/{id_of(member)}")
  tab.click("End your tie to {company}")
  tab
}

fn send_form(tab: BrowserTab, last_day: Str) {
  tab.type("Last day", last_day)
  tab.click("End the tie")
}

test "a job that's ended late has its real dates on every screen, even after a restart" {
  play(() => {
    (it, _) = club_with_job()
    skip_to("2027-06-01")
    bo = signed_in("Bo")
    send_form(open_form(bo, "Bolt"), "2027-04-15")
    if each(false, true) {
      kill()
      start([])
    }

    tab = open_tab("/products/{it.blue}", browser: "visitor")
    expect tab.texts(css(".mark p"))[1] == "Bolt (maker) · Paid work, Jan 1, 2025 to Apr 15, 2027"
    expect figures(tab) == ["3.67", "3 reviews", "4.00", "1 review"]
    row = "Paid work | Jan 1, 2025 to Apr 15, 2027 Last day given on Jun 1, 2027 | Jan 1, 2024 to Apr 15, 2028 | Mar 1, 2027"
    for address in ["/ties", "/makers/{it.bolt}", "/members/{id_of(bo)}"] {
      tab.visit(address)
      expect table_rows(tab).count(found => found.ends_with(row)) == 1
    }

    expect tab.is_visible(css(".lane [data-tip='Paid work, Jan 1, 2025 to Apr 15, 2027']"))
    expect log_size() == 0
  })
}

test "a job that's cut short shows when that was done, and one declared with its dates doesn't" {
  play(() => {
    (it, di) = (club(), joined("Di"))
    end(di, hired(di, it.bolt, "2020-01-01"), "2020-01-01")
    _ = reviewed(di, it.blue, 5)
    tab = open_tab("/products/{it.blue}", browser: "visitor")
    expect figures(tab) == ["4.00", "4 reviews", "4.67", "3 reviews"]
    for address in ["/ties", "/members/{id_of(di)}", "/makers/{it.bolt}"] {
      tab.visit(address)
      expect table_rows(tab).count(row => row.contains("Last day given")) == 1
      expect table_rows(tab)
        .any(row => row.contains("Paid work | Jan 1, 2020 Last day given on Mar 1, 2027 |"))
    }

    expect table_rows(tab)[0].contains("Cy | Paid work | Jun 1, 2025 to Mar 1, 2026 |")
    expect log_size() == 0
  })
}

test "a job that has been ended is the same tie as one that's declared with those dates" {
  play(() => {
    (it, job) = club_with_job()
    skip_to("2027-06-01")
    bo = signed_in("Bo")
    end(bo, job, "2027-04-15")
    expect declared(bo, it.bolt, "2025-01-01", until: "2027-04-15", kind: :paid_work) fails e
      and e.message == "You've already declared that tie."
  })
}

test "ending a tie isn't refused for leaving two alike" {
  play(() => {
    (maker, ann) = (listed_acme(), joined("ann"))
    job = hired(ann, maker, "2025-01-01")
    _ = declared(ann, maker, "2025-01-01", until: "2026-06-30", kind: :paid_work)
    end(ann, job, "2026-06-30")
    expect anonymous().send(Server.ties.register()).count(it => it.period.last == day("2026-06-30"))
      == 2
  })
}

test "an ended job reaches a year past the day that was given" {
  play(() => {
    (it, job) = club_with_job()
    skip_to("2027-06-01")
    end(signed_in("Bo"), job, "2027-04-15")
    for (date, is_warned) in [("2028-04-15", true), ("2028-04-16", false)] {
      skip_to(date)
      tab = signed_in("Bo").open_tab("/products/{it.silent}", browser: date)
      tab.click("Write a review")
      expect tab.is_visible(css("form .mark")) == is_warned
    }

    _ = reviewed(signed_in("Bo"), it.silent, 3)
    expect figures(open_tab("/products/{it.silent}")) == ["4.00", "2 reviews", "3.00", "1 review"]
  })
}

test "the form suggests the server's today, wherever the member is" {
  play(() => {
    (it, job) = club_with_job()
    tab = test_tabs.open_blank_tab()
    tab.set_time_zone(each("UTC", "Pacific/Honolulu"))  // It's still February there.
    tab.visit("/sign-in")
    sign_in_by_form(tab, "Bo", "a-password")
    tab.visit("/ties")
    tab.click("End your tie to Bolt")
    expect tab.value("Last day") == "2027-03-01"
    tab.click("End the tie")
    expect period_of(job).last == day("2027-03-01") and not tab.is_visible(css("dialog"))
  })
}

test "a form that was canceled ends nothing, and suggests the new day when it's next opened" {
  play(() => {
    (it, job) = club_with_job()
    tab = open_form(it.bo, "Bolt")
    tab.type("Last day", "2027-02-01")
    tab.click("Cancel")
    skip_to("2027-03-02")
    tab.click("End your tie to Bolt")
    expect tab.value("Last day") == "2027-03-02" and period_of(job).last is none
  })
}

test "the form says why a day is refused, and the job is still going" {
  play(() => {
    (it, job) = club_with_job()
    tab = open_form(it.bo, "Bolt")
    for (last_day, why) in [
      ("2027-03-02", "A tie can't end after today, in UTC."),
      ("2024-12-31", "A tie can't end before it begins."),
      ("", "This is required."),
    ] {
      send_form(tab, last_day)
      expect tab.texts(css("dialog .field-error")) == [why] and period_of(job).last is none
    }

    send_form(tab, "2027-02-28")
    expect period_of(job) == Period { first: day("2025-01-01"), last: day("2027-02-28") }
  })
}

test "a caller who skips the page still has to give a day" {
  play(() => {
    (it, job) = club_with_job()
    for last_day in ["", `,"last_day":null`, `,"last_day":""`, `,"last_day":"2027-02-30"`] {
      expect it.bo.post("/_calls/ties/end", "\{\"id\":\"{job}\"{last_day}}").status() == 400
    }

    expect period_of(job).last is none
  })
}

test "a tie that's ended with its first day is one of a day, and keeps its kind and note" {
  play(() => {
    (it, _) = club_with_job()
    _ = it.ann.send(Server.ties.declare(Declaration {
      maker_id: it.bolt,
      kind: :sponsorship,
      first_day: day("2027-02-10"),
      length: :still_going,
      note: "A video",
    }))

    tab = open_form(it.ann, "Bolt")
    send_form(tab, "2027-02-10")
    expect table_rows(tab)[0]
      == "Bolt | Sponsorship “A video” | Feb 10, 2027 Last day given on Mar 1, 2027 | Feb 10, 2026 to Feb 10, 2028 | Mar 1, 2027 | Mistake?"
    tab.visit("/products/{it.blue}")
    expect tab.is_visible("Marked (3)") and tab.texts(css("dd.figure")) == ["3.67", "–"]
  })
}

test "nobody else can give a tie its last day, and nobody can give it another" {
  play(() => {
    (it, job) = club_with_job()
    for other in [it.ann, it.admin] {
      expect end(other, job, "2027-02-01") fails e and e.message == "That isn't your tie."
    }

    expect end(anonymous(), job, "2027-02-01") fails e and e.kind is :signed_out
    left_open = open_form(it.bo, "Bolt")
    end(it.bo, job, "2027-02-01")
    wait(10s)
    send_form(left_open, "2027-02-15")
    expect left_open.texts(css("dialog .form-error")) == ["That tie already has a last day."]
    expect period_of(job).last == day("2027-02-01")

    cys_job = anonymous().send(Server.profiles.page(id_of(it.cy))).ties[0].id
    expect end(it.cy, cys_job, "2027-03-01") fails e
      and e.message == "That tie already has a last day."
    expect period_of(cys_job).last == day("2026-03-01")
  })
}

test "its member alone ends a tie, once, and it then reaches for another year" {
  play(() => {
    it = club()
    (green, gray) = (listed(it.admin, it.acme, "Green"), listed(it.admin, it.acme, "Gray"))
    job = hired(it.bo, it.acme, "2023-05-01")
    skip_to("2030-06-10")
    (bo, ending) = (signed_in("Bo"), Server.ties.end(job, day("2030-06-10")))
    for other in [signed_in("Ann"), signed_in("admin")] {
      expect other.send(ending) fails e and e.message == "That isn't your tie."
    }

    expect anonymous().send(ending) fails e and e.kind is :signed_out
    bo.send(ending)
    expect period_of(job) == Period { first: day("2023-05-01"), last: day("2030-06-10") }
    expect review_of(it.red, by: "Bo").is_marked and review_of(it.caps, by: "Bo").is_marked
    expect log_size() == 0

    for id in [job, declared(bo, it.bolt, "2030-01-01", until: "2030-12-31")] {
      expect end(bo, id, "2030-06-10") fails e and e.message == "That tie already has a last day."
    }

    for (date, product, is_marked) in [("2031-06-10", green, true), ("2031-06-11", gray, false)] {
      skip_to(date)
      later = signed_in("Bo")
      _ = reviewed(later, product, 5)
      expect review_of(product, by: "Bo").is_marked == is_marked
    }
  })
}

test "only its member is offered to end a tie, even if they're a moderator" {
  play(() => {
    it = club()
    (member, other) = if each(true, false) { (it.bo, it.admin) } else { (it.admin, it.bo) }
    _ = hired(member, it.acme, "2023-05-01")
    expect not other.open_tab("/ties", browser: "other").is_visible("End your tie to Acme")
    tab = member.open_tab("/ties")
    tab.click("End your tie to Acme")
    tab.set_network(:lost_reply(1), only: "/_calls/ties/end")
    tab.click("End the tie")
    wait(45s)
    expect table_rows(tab)[3].contains(
      "May 1, 2023 to Mar 1, 2027 Last day given on Mar 1, 2027 | May 1, 2022 to Mar 1, 2028"
    )
    expect not tab.is_visible("End your tie to Acme") and not tab.screen().contains("already")
  })
}

test "a tie to a partner reaches a year past the day that was given" {
  play(() => {
    (it, _) = club_with_job()
    dock = it.admin.send(Server.catalog.add_maker("Dock"))
    it.admin.send(Server.partners.add(it.caps, dock, as_vendor))
    _ = hired(it.cy, dock, "2024-01-01")
    tab = open_form(it.cy, "Dock")
    send_form(tab, "2027-01-31")
    tab.visit("/products/{it.caps}")
    tab.click("Write a review")
    expect tab.texts(css("form .mark"))[0].starts_with("You have a tie to Dock (vendor)")
    tab.click("4 stars")
    tab.type("What did you think?", "They're thick.")
    tab.click("Publish")
    expect tab.texts(css(".mark p"))[0] == "Dock (vendor) · Paid work, Jan 1, 2024 to Jan 31, 2027"
    expect figures(tab) == ["4.00", "3 reviews", "3.00", "1 review"]
  })
}

// ## Days that would clear a mark

const clears_a_mark = "That day would clear the mark on something that you've written, which only a moderator can do. If it's the real day, declare the tie again with its dates, and ask for this one to be removed."

fn is_refused_for_a_mark(member: TestClient, tie_id: Str, last_day: Str) -> Bool {
  end(member, tie_id, last_day) catch e {
    return e.message == clears_a_mark and period_of(tie_id).last is none
  }

  false
}

test "a day is refused just if it would clear a mark, and the form says so" {
  play(() => {
    (it, job) = club_with_job()
    tab = open_form(it.bo, "Bolt")
    send_form(tab, "2026-02-28")
    expect tab.texts(css("dialog .field-error")) == [clears_a_mark]
    expect period_of(job).last is none and marked(it.blue) == ["Cy", "Bo"]
    send_form(tab, "2026-03-01")
    expect period_of(job).last == day("2026-03-01") and marked(it.blue) == ["Cy", "Bo"]
  })
}

test "removing the review first is no way around that, and the refusal doesn't name it" {
  play(() => {
    (it, job) = club_with_job()
    seen = seen_review(it.blue, by: "Bo")
    if each(true, false) {
      it.bo.send(Server.reviews.delete(seen))
    } else {
      it.admin.send(Server.moderation.take_down_review(seen, "Spam."))
    }

    expect is_refused_for_a_mark(it.bo, job, "2026-02-28")
    end(it.bo, job, "2026-03-01")
    skip_to("2030-01-01")
    _ = reviewed(signed_in("Bo"), it.blue, 5)
    expect marked(it.blue) == ["Cy", "Bo"]
  })
}

test "a review that another tie marks doesn't stand in the way, until that's the only one left" {
  play(() => {
    (it, job) = club_with_job()
    dock = it.admin.send(Server.catalog.add_maker("Dock"))
    it.admin.send(Server.partners.add(it.blue, dock, as_vendor))
    other_job = hired(it.bo, each(it.bolt, dock), "2024-01-01")
    end(it.bo, job, "2025-01-01")
    expect is_refused_for_a_mark(it.bo, other_job, "2025-01-01")
    expect marked(it.blue) == ["Cy", "Bo"]
  })
}

test "a review stays marked by any one of its days" {
  // The first job reaches only the edit, and the second reaches the writing too.
  (first_day, is_refused) = each(("2029-01-01", true), ("2027-01-01", false))
  play(() => {
    it = club()
    review = reviewed(it.bo, it.silent, 4)
    skip_to("2030-06-01")
    bo = signed_in("Bo")
    change_stars(bo, review, 5)
    expect is_refused_for_a_mark(bo, hired(bo, it.bolt, first_day), first_day) == is_refused
    expect marked(it.silent) == ["Bo", "Cy"]
  })
}

test "a review that a partner's dates leave unmarked doesn't stand in the way" {
  (partners_last_day, is_marked) = each(("2026-02-28", false), ("2026-03-01", true))
  play(() => {
    it = club()
    dock = it.admin.send(Server.catalog.add_maker("Dock"))
    it.admin.send(Server.partners.add(it.blue, dock, vendor_for(last: partners_last_day)))
    expect is_refused_for_a_mark(it.bo, hired(it.bo, dock, "2024-01-01"), "2024-06-30") == is_marked
    expect marked(it.blue).has("Bo") == is_marked
  })
}

test "a member with the real day can have a moderator put the record right" {
  play(() => {
    (it, job) = club_with_job()
    expect is_refused_for_a_mark(it.bo, job, "2025-06-30")
    _ = declared(it.bo, it.bolt, "2025-01-01", until: "2025-06-30", kind: :paid_work)
    expect is_refused_for_a_mark(it.bo, job, "2025-06-30")
    it.admin.send(Server.moderation.remove_tie(job, "It ended in 2025."))
    expect marked(it.blue) == ["Cy"]
  })
}

// ## A clock that has been set back

test "a clock that has been set back doesn't let a member end a tie to clear a mark" {
  play(() => {
    (maker, ann) = (listed_acme(), joined("ann"))
    (red, job) = (listed(signed_in("admin"), maker, "Red"), hired(ann, maker, "2023-05-01"))
    review = reviewed(ann, red, 5)
    if each(false, true) { ann.send(Server.reviews.delete(Seen.of(review))) }
    for date in ["2023-04-30", "2026-02-28"] {
      skip_to(date)
      expect end(signed_in("ann"), job, date) fails e and e.message.contains("date is behind")
    }

    skip_to("2026-03-01")
    end(signed_in("ann"), job, "2026-03-01")
  })
}

test "a clock that's set back doesn't let a member end a tie to a partner and clear a mark" {
  play(() => {
    (it, dock) = club_with_vendor()
    it.admin.send(Server.partners.add(it.silent, dock, as_vendor))
    job = hired(it.ann, dock, "2023-05-01")
    skip_to("2030-01-01")
    review = reviewed(signed_in("Ann"), it.silent, 5)
    if each(false, true) {
      signed_in("Ann").send(Server.reviews.delete(Seen.of(review)))
    }

    skip_to("2028-12-31")
    expect end(signed_in("Ann"), job, "2028-12-31") fails e
      and e.message == "The server's date is behind, so that tie can't be ended yet."
    skip_to("2029-01-01")
    end(signed_in("Ann"), job, "2029-01-01")
  })
}
