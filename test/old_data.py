#!/usr/bin/env python3
# Starts the built server on data folders that earlier releases wrote, on 2027-01-09.
# Acme makes Red and Green, and Bolt makes Blue. Two of the members are called Ann.
#
#          Ann  Other Ann  Bo
#   Red    5*   2          4    Ann had a sample. Bo's job with Acme was saved as one day.
#   Blue   3               5*   Bo worked for Bolt until 2026-03-01.
#
# That's the folder of saved/0002, and the release of saved/0006 went on from it. The other Ann
# declared a job with Acme that's still going, and Ann reviewed Green and deleted that. The admin
# listed Quay and renamed it Dock, and Bo declared a sample from Dock.
#
# The release of saved/0007 began afresh with the club of src/club.tests, and added names, reasons
# and notes that differ only by what's invisible. A twin of Ann gave Red 1*, and a member with no
# visible name gave Blue 3. Bo ended a job with Bolt, which marks his review of Blue.
import json, os, pathlib, shutil, subprocess, time, urllib.request, uuid


def new_client():
    opener = urllib.request.build_opener(urllib.request.HTTPCookieProcessor())

    def call(export, **arguments):
        headers = {"content-type": "application/json", "idempotency-key": str(uuid.uuid4())}
        address = f"{os.environ['URL']}/_calls/{export}"
        request = urllib.request.Request(address, json.dumps(arguments).encode(), headers)
        return json.loads(opener.open(request, timeout=30).read() or "null")

    return call


def signed_in(name):
    call = new_client()
    call("account/sign_in", email=f"{name}@example.com", password="a-password")
    return call


def expect(found, wanted):
    assert found == wanted, f"found {found}, and not {wanted}"


def utc_day():
    return time.strftime("%Y-%m-%d", time.gmtime())


def wait_for(server):
    for _ in range(600):
        assert server.poll() is None, "the server didn't start"
        try:
            return urllib.request.urlopen(f"{os.environ['URL']}/healthz")
        except OSError:
            time.sleep(0.1)


def standing(name):
    return next(it for it in new_client()("rankings/board")["standings"] if it["name"] == name)


def expect_figures(name, ratings, marks):
    product = standing(name)
    expect((product["all"]["rating"], product["independent"].get("rating")), ratings)
    reviews = new_client()("products/page", id=product["id"])["reviews"]
    expect([review["is_marked"] for review in reviews], marks)


def check_0002():
    visitor, green = new_client(), standing("Green")
    expect_figures("Red", (3.67, 3.0), [False, False, True])
    expect_figures("Blue", (4.0, 3.0), [True, False])

    expect([tie["period"] for tie in visitor("ties/register")], [
        {"first": "2026-12-15", "last": "2026-12-15"},
        {"first": "2025-06-01", "last": "2026-03-01"},
        {"first": "2023-05-01", "last": "2023-05-01"},
    ])

    took_down, removed = (entry["action"] for entry in visitor("moderation/log"))
    expect(took_down["removed_review"]["product"], "Green")
    expect(removed["removed_tie"]["period"], {"first": "2026-01-01", "last": "2026-06-30"})

    anns = [signed_in("ann"), signed_in("ann2")]
    expect([request["answer"] for request in anns[0]("requests/mine")], ["Show a receipt."])
    for ann in anns:
        ann("reviews/write", product_id=green["id"], opinion={"stars": 4, "text": "It types."})

    reviews = visitor("products/page", id=green["id"])["reviews"]
    expect([review["author"]["name"] for review in reviews], ["Ann", "Ann"])


def check_0006():
    visitor, green = new_client(), standing("Green")
    expect_figures("Red", (3.67, 4.0), [False, True, True])
    expect_figures("Blue", (4.0, 3.0), [True, False])
    expect([tie["period"] for tie in visitor("ties/register")][3], {"first": "2024-05-01"})

    renamed, took_down, removed = (entry["action"] for entry in visitor("moderation/log"))
    expect(renamed["renamed_maker"], {"from": "Quay", "to": "Dock"})
    expect(took_down["removed_review"]["product"], "Green")
    expect(removed["removed_tie"]["maker"], "Acme")

    # Only the kept days can give her new review the deleted one's id.
    opinion = {"stars": 4, "text": "It types."}
    review_id = signed_in("ann")("reviews/write", product_id=green["id"], opinion=opinion)
    expect(review_id, "06649c8bbcc15810cef27dc72b9f142d")
    review = visitor("products/page", id=green["id"])["reviews"][0]
    expect((review["written_on"], review["is_marked"]), ("2027-01-09", True))

    pages = [visitor("products/page", id=standing(name)["id"]) for name in ["Red", "Green", "Blue"]]
    expect([page["partners"] for page in pages], [[], [], []])
    dock = next(it["id"] for it in visitor("makers/list") if it["name"] == "Dock")
    red = standing("Red")["id"]
    signed_in("admin")("partners/add", product_id=red, partner_id=dock, terms={"role": "vendor"})
    expect([review["is_marked"] for review in visitor("products/page", id=red)["reviews"]], [True] * 3)
    expect(visitor("moderation/log")[0]["action"]["changed_partner"]["partner"], "Dock")

    # The other Ann's job can be given any last day that still reaches her review of Red.
    job, ann = visitor("ties/register")[3], signed_in("ann2")
    try:
        ann("ties/end", id=job["id"], last_day="2026-01-08")
        assert False, "that cleared a mark"
    except urllib.error.HTTPError as refusal:
        expect(json.load(refusal)["field"], "last_day")

    today = utc_day()
    ann("ties/end", id=job["id"], last_day="2026-01-09")
    ended = visitor("ties/register")[3]
    assert ended.pop("last_day_given_on") in [today, utc_day()], "that isn't the server's day"
    expect(ended, {**job, "period": {**job["period"], "last": "2026-01-09"}})


def check_0007():
    visitor, admin = new_client(), signed_in("admin")
    expect_figures("Red", (3.5, 4.0), [True, True, False, True])
    expect_figures("Blue", (3.5, 3.5), [False, True, True, False])
    expect_figures("Caps", (4.0, 3.0), [False, True])
    expect_figures("Silent", (5.0, None), [True])

    ties = visitor("ties/register")
    expect([(tie["member"]["name"], tie["note"]) for tie in ties], [
        ("Ann", "Ninety switches"), ("Ann\u2800", ""), ("", ""), ("Cy", "Base kit "),
        ("Cy", "Base kit"), ("Bo", ""), ("Cy", ""), ("Bo", ""),
    ])
    expect(ties[7]["period"], {"first": "2025-01-01", "last": "2026-06-30"})
    expect([tie for tie in ties if "last_day_given_on" in tie], [])
    expect(visitor("moderation/log")[0]["action"]["removed_tie"]["reason"], "\u3164")

    for member, name in [("twin", "Ann\u2800"), ("nameless", "")]:
        call = signed_in(member)
        expect(call("account/my_name"), name)
        call("reviews/write", product_id=standing("Unseen")["id"], opinion={"stars": 4, "text": "Hm."})

    [request] = admin("requests/waiting")
    expect(request["reason"], "\u2800")
    admin("requests/decline", seen=request, answer="Say why.")

    # A product that keeps its name can be edited, whatever that name is.
    listings = admin("catalog/products")
    expect({it["details"]["name"] for it in listings},
           {"Red", "Red\ufffc", "\u3164", "Blue", "Caps", "Silent", "Unseen"})
    for it in listings:
        change = {"was": it["details"], "now": {**it["details"], "color": "pink"}}
        admin("catalog/edit_product", id=it["id"], change=change)

    makers = {it["name"]: it["id"] for it in visitor("makers/list")}
    for was, now in [("Acme\u2800", "Dock"), ("\u2800", "Etch")]:
        admin("catalog/rename_maker", id=makers[was], name={"was": was, "now": now})
    expect([it["name"] for it in visitor("makers/list")], ["Acme", "Bolt", "Dock", "Etch"])


for fixture, check in [
    ("saved-0002", check_0002), ("saved-0006", check_0006), ("saved-0007", check_0007),
]:
    shutil.rmtree("data", ignore_errors=True)
    os.mkdir("data", 0o700)
    archive = pathlib.Path(__file__).parent / f"fixtures/{fixture}.tar.gz"
    subprocess.run(["tar", "xzf", archive, "-C", "data"], check=True)
    server = subprocess.Popen([os.environ["PROGRAM"]], env={**os.environ, "DATA_THERE": "1"})
    try:
        wait_for(server)
        check()
    finally:
        server.terminate()
        server.wait()
