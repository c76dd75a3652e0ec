"""A large newspaper on the built server, and the scenarios that more than one script plays on it.

Each checks the server by sums of its own.
"""
import os, random, subprocess, time
from concurrent.futures import ThreadPoolExecutor
from decimal import Decimal
from calls import LOGIN, URL, Refused, ada, call, invite_ada, lead, wait_for_server
from chromium import Chromium

HELPERS, SCRIPTS, PAGES, REQUESTS_PER_PAGE, LIMIT = 50, 200, 12, 50, 2000
MAX_SECONDS_TO_DRAW = 1.5


class Paper:
    """Sets up the catalog and the pages, with requests waiting, and keeps its own record of the files."""

    def __init__(self):
        rng = random.Random(1)
        self.sizes, self.needs = {}, {}  # Each file's size and each script's helpers, by id.
        for n in range(HELPERS):
            size = rng.randint(5, 60)
            self.sizes[call("helpers/add", details={"name": f"Helper {n}", "size": size})] = size
        helpers = list(self.sizes)
        for n in range(SCRIPTS):
            size, needed = rng.randint(5, 60), rng.sample(helpers, 3)
            script = call("scripts/add", details={"name": f"Script {n}", "size": size, "helper_ids": needed})
            self.sizes[script], self.needs[script] = size, needed
        pages = [call("pages/add", details={"name": f"Page {n}", "limit": LIMIT}) for n in range(PAGES)]
        asked_for = rng.sample(list(self.needs), REQUESTS_PER_PAGE)
        for n, script in enumerate(asked_for):
            call("requests/make", ada if n % 2 else lead, script_id=script, page_ids=pages, reason="We need it.")
        self.unasked_script = next(it for it in self.needs if it not in asked_for)

    def weight(self, scripts):
        return sum(self.sizes[file] for file in set(scripts).union(*(self.needs[it] for it in scripts)))


def loaded(page):
    return [it["script_id"] for it in page["placements"]]


def scripts_by_page():
    return {page["id"]: loaded(page) for page in call("pages/website")["pages"]}


def waiting_requests():
    return [it["request"] for it in call("inbox/waiting")]


# ## Approvals


def race_approvals(paper):
    """No page may end up over its limit, and no request that was refused may fit after all."""
    requests = sorted(waiting_requests(), key=lambda it: it["page_id"])
    assert len(requests) == PAGES * REQUESTS_PER_PAGE
    with ThreadPoolExecutor(8) as engineers:
        list(engineers.map(lambda request: approve_if_it_fits(paper, request), requests))

    began = time.time()
    waiting = call("inbox/waiting")
    print(f"{len(waiting)} requests are still waiting, and were priced in {time.time() - began:.2f} s")
    pages = scripts_by_page()
    assert waiting and all(paper.weight(scripts) <= LIMIT for scripts in pages.values())
    for it in waiting:
        room_after = LIMIT - paper.weight(pages[it["request"]["page_id"]] + [it["request"]["script_id"]])
        assert room_after < 0 and Decimal(it["quote"]["room_after"]) == room_after


def approve_if_it_fits(paper, request):
    """Looks again whenever the cost has changed, as an engineer would."""
    while True:
        on_page = loaded(call("pages/one", id=request["page_id"])["page"])
        adds = paper.weight(on_page + [request["script_id"]]) - paper.weight(on_page)
        try:
            return call("decisions/approve", seen={"request_id": request["id"], "amount": adds})
        except Refused as refusal:
            if "over its limit" in str(refusal):
                return
            if "changed_elsewhere" not in str(refusal):
                raise


# ## Screens


def time_screens(paper):
    """None may be slow to draw in Chromium. The request that it opens is one that doesn't fit alone."""
    stuck = waiting_requests()[0]
    page = stuck["page_id"]
    screens = {
        "/": ".page-card",
        f"/pages/{page}": ".stats",
        "/requests": ".queue",
        f"/requests/{stuck['id']}": ".bill",
        f"/new-request?script={paper.unasked_script}&page={page}": ".bill",
        "/catalog": "tbody tr",
        "/catalog?tab=helpers": "tbody tr",
    }
    chromium = Chromium()
    try:
        for name, person in [("Ada", ada), ("the lead", lead)]:
            for path, selector in screens.items():
                seconds = chromium.seconds_to_draw(URL + path, person, selector)
                print(f"{path} took {seconds:.2f} s to draw for {name}")
                assert seconds <= MAX_SECONDS_TO_DRAW
    finally:
        chromium.close()


# ## Pages that are over


def grow_a_helper(paper):
    """A vendor adds 100 kB to a helper on the oldest waiting request's page, which has to be confirmed."""
    pages = scripts_by_page()
    helper = paper.needs[pages[waiting_requests()[0]["page_id"]][0]][0]
    name = next(it["name"] for it in call("pages/website")["catalog"]["helpers"] if it["id"] == helper)
    size = paper.sizes[helper]
    change = {"was": {"name": name, "size": size}, "now": {"name": name, "size": size + 100}}
    paper.sizes[helper] += 100
    weights = {page: paper.weight(scripts) for page, scripts in pages.items()}
    overruns = [{"page_id": page, "excess": weight - LIMIT} for page, weight in weights.items() if weight > LIMIT]
    try:
        call("helpers/update", id=helper, change=change)
        raise SystemExit("an edit that puts pages over their limits wasn't stopped")
    except Refused as refusal:
        assert str(refusal).count("over its limit") == len(overruns) > 0
    began = time.time()
    call("helpers/update", id=helper, change=change, confirmed=overruns)
    print(f"{len(overruns)} pages were put over their limits in {time.time() - began:.2f} s")


# ## Approving all


def approve_all(paper):
    """Confirms all that's ready, checks the pages against what wasn't skipped, and returns how many that is."""
    pages = {page["id"]: page for page in call("pages/website")["pages"]}
    scripts = {id: set(loaded(page)) for id, page in pages.items()}
    ready = [it for it in call("inbox/waiting") if Decimal((it.get("trade") or it["quote"])["room_after"]) >= 0]
    listed = [listing(paper, scripts[it["request"]["page_id"]], it) for it in ready]
    began = time.time()
    skipped = {it["request_id"] for it in call("batches/approve_all", listed=listed)}
    print(f"{len(ready) - len(skipped)} of {len(ready)} were approved at once in {time.time() - began:.2f} s")
    for it, terms in zip(ready, listed):
        if terms["request_id"] not in skipped:
            page = it["request"]["page_id"]
            after = after_approving(scripts[page], it)
            assert paper.weight(after) - paper.weight(scripts[page]) <= terms["amount"]
            assert paper.weight(after) <= Decimal(pages[page]["limit"])
            scripts[page] = after
    assert {id: set(it) for id, it in scripts_by_page().items()} == scripts
    return len(ready) - len(skipped)


def listing(paper, on_page, waiting):
    return {
        "request_id": waiting["request"]["id"],
        "amount": paper.weight(after_approving(on_page, waiting)) - paper.weight(on_page),
        "offer_ids": [offer["id"] for offer in offers_used(waiting)],
    }


def after_approving(on_page, waiting):
    return on_page - {offer["script_id"] for offer in offers_used(waiting)} | {waiting["request"]["script_id"]}


def offers_used(waiting):
    return waiting["trade"]["used"] if waiting.get("trade") else []


# ## Playing them


def play(*scenarios):
    """Starts a server with a new paper. Each scenario begins from what the one before it has left."""
    settings = {"ADMIN_EMAIL": LOGIN["email"], "ADMIN_PASSWORD": LOGIN["password"], "DATA": "data", "SMTP": "log"}
    with open("server.log", "w") as log:
        server = subprocess.Popen([os.environ["PROGRAM"]], env=os.environ | settings, stderr=log)
        try:
            wait_for_server()
            call("account/sign_in", **LOGIN)
            invite_ada()
            paper = Paper()
            for scenario in scenarios:
                print(f"## {scenario.__name__}")
                scenario(paper)
        finally:
            server.terminate()
            server.wait()
