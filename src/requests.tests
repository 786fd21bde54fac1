import test_tabs { css }
import server/scenarios { becomes_true }
import ./actions { hired }
import ./club { club }
import ./main { day, play }
import ./moderation
import ./readings { figures, id_of, log_size, ranking }
import ./ties

with scenarios

test "a member can ask once about their own tie, and asking changes no rating" {
  play(() => {
    it = club()
    (before, asking) = (ranking(), Server.requests.ask(it.anns_tie, "I paid."))
    expect it.bo.send(asking) fails e and e.message == "That isn't your tie."
    it.ann.send(asking)
    expect it.ann.send(asking) fails e and e.message.starts_with("You've already asked")
    expect ranking() == before and it.bo.send(Server.requests.mine()).is_empty()
    expect it.bo.send(Server.requests.waiting()) fails e and e.kind is :forbidden

    seen = Seen.of(it.ann.send(Server.requests.mine())[0])
    expect it.ann.send(Server.requests.decline(seen, "No.")) fails e and e.kind is :forbidden
  })
}

test "a late answer lands on neither a newer request nor a removed tie" {
  play(() => {
    it = club()
    it.ann.send(Server.requests.ask(it.anns_tie, "I paid."))
    declining = Server.requests.decline(Seen.of(it.admin.send(Server.requests.waiting())[0]), "No.")
    it.admin.send(declining)
    it.ann.send(Server.requests.ask(it.anns_tie, "Here's the receipt."))
    expect it.admin.send(declining) fails e and e.code == "changed_elsewhere"
    it.admin.send(Server.moderation.remove_tie(it.anns_tie, "She paid."))
    expect it.admin.send(declining) fails e and e.message == "That tie has been removed."
  })
}

test "a member asks, is turned down, and asks again until the tie is removed" with test_tabs {
  play(() => {
    it = club()
    (ann, office) = (it.ann.open_tab("/members/{id_of(it.ann)}"), it.admin.open_tab("/ties"))
    ann.click("Ask to remove your tie to Acme")
    ann.type("Reason", "I paid.")
    ann.click("Send request")
    expect ann.is_visible("Waiting")

    expect becomes_true(15s, () => office.is_visible("Ann asks to remove their tie to Acme"))
    expect office.texts(css("nav .badge")) == ["1"]
    expect office.texts(css(".request > div p")) == ["Free sample, Jan 15, 2027 · “I paid.”"]
    office.click("Keep Ann's tie to Acme")
    office.type("Reason", "Show a receipt.")
    office.click("Keep the tie")
    expect office.count(css(".request")) == 0 and office.count(css("nav .badge")) == 0
    expect becomes_true(15s, () => ann.is_visible("A moderator kept it: “Show a receipt.”"))

    ann.click("Ask to remove your tie to Acme")
    ann.type("Reason", "It's in the mail.")
    ann.click("Send request")
    expect becomes_true(15s, () => office.count(css(".request")) == 1)
    office.click(css(".request button", text: "Remove"))
    office.type("Reason", "She paid.")
    office.click("Remove the tie")
    expect becomes_true(15s, () => ann.is_visible("3 reviews, 0 marked · 0 ties"))
    expect ann.count(css(".request")) == 0
  })
}

test "a tie that's ended while its request waits is shown and logged with its new dates"
    with test_tabs {
  play(() => {
    it = club()
    job = hired(it.bo, it.bolt, "2025-01-01")
    it.bo.send(Server.requests.ask(job, "A slip."))
    it.bo.send(Server.ties.end(job, day("2027-02-01")))
    office = it.admin.open_tab("/ties")
    expect office.texts(css(".request > div p"))
      == ["Paid work, Jan 1, 2025 to Feb 1, 2027 · “A slip.”"]

    office.click(css(".request button", text: "Remove"))
    office.type("Reason", "Agreed.")
    office.click("Remove the tie")
    expect it.admin.send(Server.requests.waiting()).is_empty()
    office.visit("/log")
    expect office.texts(css("main li small"))
      == ["Paid work, Jan 1, 2025 to Feb 1, 2027 · “Agreed.”"]
    expect log_size() == 1 and not office.screen().contains("Last day given on")
    office.visit("/products/{it.blue}")
    expect figures(office)[2..] == ["4.50", "2 reviews"]
  })
}

test "a member isn't offered a request about someone else's tie" with test_tabs {
  play(() => {
    tab = club().bo.open_tab("/ties")
    expect tab.count(css("tbody tr")) == 3 and tab.count(css("tbody button")) == 1
    expect tab.count(css("tbody tr:nth-child(2) button")) == 1
  })
}
