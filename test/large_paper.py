#!/usr/bin/env python3
"""Runs the built server at the size of a large newspaper, and has many approvals race for room.

It fails if a page ends up over its limit by this script's own sums, or if a request that was
refused would have fitted after all. It then has a helper outgrow every page that loads it, and
fails if any screen is slow to draw in Chromium, before that or after. Next, Ada offers each of her
scripts to every waiting request, the screens are timed again, and the trades race too. Then
all that's ready is approved at once: the remaining trades, 200 requests from the screen, and 2,400.
"""
import http.cookiejar, json, os, random, re, subprocess, time, urllib.error, urllib.request, uuid
from concurrent.futures import ThreadPoolExecutor
from decimal import Decimal
from chromium import Chromium

HELPERS, SCRIPTS, PAGES, REQUESTS_PER_PAGE, LIMIT = 50, 200, 12, 50, 2000
URL = os.environ["URL"]
LOGIN = {"email": "lead@example.com", "password": "a-long-password"}
MAX_SECONDS_TO_DRAW = 1.5

# The cookies of the lead, and of Ada in Advertising.
lead, ada = http.cookiejar.CookieJar(), http.cookiejar.CookieJar()


def browser(person):
    return urllib.request.build_opener(
        urllib.request.ProxyHandler({}), urllib.request.HTTPCookieProcessor(person)
    )


class Refused(Exception):
    pass


def call(path, person=lead, **arguments):
    headers = {"Content-Type": "application/json", "Origin": URL, "Idempotency-Key": str(uuid.uuid4())}
    request = urllib.request.Request(f"{URL}/_calls/{path}", json.dumps(arguments).encode(), headers)
    try:
        return json.loads(browser(person).open(request, timeout=30).read() or "null", parse_float=Decimal)
    except urllib.error.HTTPError as error:
        raise Refused(f"{path}: {error.code} {error.read().decode()}") from None


def wait_for_server():
    for _ in range(200):
        try:
            return browser(lead).open(f"{URL}/healthz", timeout=5).close()
        except OSError:
            time.sleep(0.1)
    raise SystemExit("the server didn't start")


def invite_ada():
    call("people/invite", name="Ada", email="ada@example.com", role="advertising")
    for _ in range(200):
        with open("server.log") as mail:
            if link := re.search(r"/reset#([\w-]+)", mail.read()):
                call("reset/set_password", ada, code=link[1], password=LOGIN["password"])
                return call("account/sign_in", ada, email="ada@example.com", password=LOGIN["password"])
        time.sleep(0.1)
    raise SystemExit("the invitation wasn't mailed")


def set_up():
    """Returns the size of each file, the helpers of each script and the pages, all by id."""
    rng, sizes, needs = random.Random(1), {}, {}
    for n in range(HELPERS):
        size = rng.randint(5, 60)
        sizes[call("helpers/add", details={"name": f"Helper {n}", "size": size})] = size
    helpers = list(sizes)
    for n in range(SCRIPTS):
        size, needed = rng.randint(5, 60), rng.sample(helpers, 3)
        script = call("scripts/add", details={"name": f"Script {n}", "size": size, "helper_ids": needed})
        sizes[script], needs[script] = size, needed
    pages = [call("pages/add", details={"name": f"Page {n}", "limit": LIMIT}) for n in range(PAGES)]
    for n, script in enumerate(rng.sample(list(needs), REQUESTS_PER_PAGE)):
        call("requests/make", ada if n % 2 else lead, script_id=script, page_ids=pages, reason="We need it.")
    return sizes, needs


def loaded(page):
    return [it["script_id"] for it in page["placements"]]


def check_screens(stuck, unasked_script):
    """`stuck` is a request that doesn't fit."""
    page = stuck["page_id"]
    screens = {
        "/": ".page-card",
        f"/pages/{page}": ".stats",
        "/requests": ".queue",
        f"/requests/{stuck['id']}": ".bill",
        f"/new-request?script={unasked_script}&page={page}": ".bill",
        "/catalog": "tbody tr",
        "/catalog?tab=helpers": "tbody tr",
    }
    chromium = Chromium()
    try:
        for name, person in [("Ada", ada), ("the lead", lead)]:
            for path, selector in screens.items():
                seconds = chromium.seconds_to_draw(URL + path, person, selector)
                print(f"{path} took {seconds:.2f} s to draw for {name}")
                assert seconds <= MAX_SECONDS_TO_DRAW
    finally:
        chromium.close()


def offer_everything(requests):
    pages = {page["id"]: page["placements"] for page in call("pages/website")["pages"]}
    offers = [
        {"request_id": request["id"], "script_id": it["script_id"]}
        for request in requests
        for it in pages[request["page_id"]]
        if it["sponsor"] == "advertising"
    ]
    began = time.time()
    with ThreadPoolExecutor(8) as team:
        list(team.map(lambda offer: call("offers/make", ada, **offer), offers))
    print(f"{len(offers)} offers were made in {time.time() - began:.2f} s")


def race_trades(weight):
    """Approves every proposal at once. Those for a page all want the same few scripts."""
    began = time.time()
    ready = [it for it in call("inbox/waiting") if it["trade"] and Decimal(it["trade"]["room_after"]) >= 0]
    print(f"{len(ready)} trades were proposed in {time.time() - began:.2f} s")
    before = call("pages/website")["pages"]

    def approve(it):
        seen = {"request_id": it["request"]["id"], "amount": int(it["trade"]["net"])}
        try:
            call("decisions/approve", seen=seen, offer_ids=[offer["id"] for offer in it["trade"]["used"]])
            return True
        except Refused as refusal:
            assert "changed_elsewhere" in str(refusal) or "limit" in str(refusal) or "needed" in str(refusal)

    with ThreadPoolExecutor(8) as engineers:
        made = [it for it, is_made in zip(ready, engineers.map(approve, ready)) if is_made]

    for old_page, page in zip(before, call("pages/website")["pages"]):
        here = [it for it in made if it["request"]["page_id"] == page["id"]]
        off = [offer["script_id"] for it in here for offer in it["trade"]["used"]]
        expected = set(loaded(old_page)) - set(off) | {it["request"]["script_id"] for it in here}
        assert here and len(off) == len(set(off))
        assert set(loaded(page)) == expected and weight(expected) <= LIMIT


def approve_all(weight):
    """Confirms all that's ready, and checks the pages against whatever wasn't skipped."""
    def outcome(it):
        return it.get("trade") or it["quote"]

    def used(it):
        return outcome(it).get("used", [])

    pages = {page["id"]: page for page in call("pages/website")["pages"]}
    scripts = {id: set(loaded(page)) for id, page in pages.items()}

    def after(it):
        off = {offer["script_id"] for offer in used(it)}
        return scripts[it["request"]["page_id"]] - off | {it["request"]["script_id"]}

    def net(it):
        return weight(after(it)) - weight(scripts[it["request"]["page_id"]])

    ready = [it for it in call("inbox/waiting") if Decimal(outcome(it)["room_after"]) >= 0]
    listed = [
        {"request_id": it["request"]["id"], "amount": net(it), "offer_ids": [offer["id"] for offer in used(it)]}
        for it in ready
    ]
    began = time.time()
    skipped = {it["request_id"] for it in call("batches/approve_all", listed=listed)}
    print(f"{len(ready) - len(skipped)} of {len(ready)} were approved at once in {time.time() - began:.2f} s")
    for it, terms in zip(ready, listed):
        if terms["request_id"] not in skipped:
            page = it["request"]["page_id"]
            assert net(it) <= terms["amount"] and weight(after(it)) <= Decimal(pages[page]["limit"])
            scripts[page] = after(it)
    assert {page["id"]: set(loaded(page)) for page in call("pages/website")["pages"]} == scripts
    return len(ready) - len(skipped)


def ask_on_new_pages(name, count, scripts):
    pages = [call("pages/add", details={"name": f"{name} {n}", "limit": 100_000}) for n in range(count)]
    for script in scripts:
        call("requests/make", ada, script_id=script, page_ids=pages, reason="A new deal.")


def approve_all_on_screen(count):
    chromium = Chromium()
    try:
        _, session = chromium.open(f"{URL}/requests", lead)
        chromium.press(session, ".ready button", until=".asked")
        began = time.time()
        report = chromium.press(session, "dialog .primary", until=".report b")
        seconds = time.time() - began
    finally:
        chromium.close()
    print(f'The screen said "{report}" after {seconds:.2f} s')
    assert report == f"Approved {count} of {count}" and seconds <= 10


def main():
    wait_for_server()
    call("account/sign_in", **LOGIN)
    invite_ada()
    sizes, needs = set_up()

    def weight(scripts):
        return sum(sizes[file] for file in set(scripts).union(*(needs[it] for it in scripts)))

    def approve(request):
        """Looks again whenever the cost has changed, as an engineer would."""
        while True:
            on_page = loaded(call("pages/one", id=request["page_id"])["page"])
            adds = weight(on_page + [request["script_id"]]) - weight(on_page)
            try:
                return call("decisions/approve", seen={"request_id": request["id"], "amount": adds})
            except Refused as refusal:
                if "over its limit" in str(refusal):
                    return
                if "changed_elsewhere" not in str(refusal):
                    raise

    requests = [it["request"] for it in call("inbox/waiting")]
    assert len(requests) == PAGES * REQUESTS_PER_PAGE
    with ThreadPoolExecutor(8) as engineers:
        list(engineers.map(approve, sorted(requests, key=lambda it: it["page_id"])))

    began = time.time()
    waiting = call("inbox/waiting")
    print(f"{len(waiting)} requests are still waiting, and were priced in {time.time() - began:.2f} s")
    pages = {page["id"]: loaded(page) for page in call("pages/website")["pages"]}
    assert waiting and all(weight(scripts) <= LIMIT for scripts in pages.values())
    for it in waiting:
        room_after = LIMIT - weight(pages[it["request"]["page_id"]] + [it["request"]["script_id"]])
        assert room_after < 0 and Decimal(it["quote"]["room_after"]) == room_after

    asked_for = {request["script_id"] for request in requests}
    unasked = next(it for it in needs if it not in asked_for)
    check_screens(waiting[0]["request"], unasked)

    # The vendor of a helper on that request's page now adds 100 kB to it.
    helper = needs[pages[waiting[0]["request"]["page_id"]][0]][0]
    name = next(it["name"] for it in call("pages/website")["catalog"]["helpers"] if it["id"] == helper)
    change = {"was": {"name": name, "size": sizes[helper]}, "now": {"name": name, "size": sizes[helper] + 100}}
    sizes[helper] += 100
    overruns = [{"page_id": page, "excess": weight(it) - LIMIT} for page, it in pages.items() if weight(it) > LIMIT]
    try:
        call("helpers/update", id=helper, change=change)
        raise SystemExit("an edit that puts pages over their limits wasn't stopped")
    except Refused as refusal:
        assert str(refusal).count("over its limit") == len(overruns) > 0
    began = time.time()
    call("helpers/update", id=helper, change=change, confirmed=overruns)
    print(f"{len(overruns)} pages were put over their limits in {time.time() - began:.2f} s")
    check_screens(waiting[0]["request"], unasked)

    offer_everything([it["request"] for it in waiting])
    check_screens(waiting[0]["request"], unasked)
    race_trades(weight)

    assert approve_all(weight) > 0
    for it in call("inbox/waiting"):
        call("decisions/decline", id=it["request"]["id"], reason="No room.")
    ask_on_new_pages("Section", 10, list(needs)[:20])
    approve_all_on_screen(200)
    ask_on_new_pages("Edition", PAGES, needs)
    assert approve_all(weight) == PAGES * SCRIPTS


settings = {"ADMIN_EMAIL": LOGIN["email"], "ADMIN_PASSWORD": LOGIN["password"], "DATA": "data", "SMTP": "log"}
with open("server.log", "w") as log:
    server = subprocess.Popen([os.environ["PROGRAM"]], env=os.environ | settings, stderr=log)
    try:
        main()
    finally:
        server.terminate()
        server.wait()
