#!/usr/bin/env python3
"""Makes thousands of offers on a large newspaper whose pages are over, and races the trades."""
import time
from concurrent.futures import ThreadPoolExecutor
from decimal import Decimal
from calls import Refused, ada, call
from paper import (
    LIMIT, approve_all, grow_a_helper, loaded, offers_used, play, race_approvals, time_screens, waiting_requests,
)


def offer_everything(_paper):
    """Ada offers each of her scripts to every request that's waiting for its page."""
    pages = {page["id"]: page["placements"] for page in call("pages/website")["pages"]}
    offers = [
        {"request_id": request["id"], "script_id": it["script_id"]}
        for request in waiting_requests()
        for it in pages[request["page_id"]]
        if it["sponsor"] == "advertising"
    ]
    began = time.time()
    with ThreadPoolExecutor(8) as team:
        list(team.map(lambda offer: call("offers/make", ada, **offer), offers))
    print(f"{len(offers)} offers were made in {time.time() - began:.2f} s")


def race_trades(paper):
    """Approves every proposal at once. Those for a page all want the same few scripts."""
    began = time.time()
    ready = [it for it in call("inbox/waiting") if it["trade"] and Decimal(it["trade"]["room_after"]) >= 0]
    print(f"{len(ready)} trades were proposed in {time.time() - began:.2f} s")
    before = call("pages/website")["pages"]
    with ThreadPoolExecutor(8) as engineers:
        made = [it for it, is_made in zip(ready, engineers.map(try_trade, ready)) if is_made]

    for old_page, page in zip(before, call("pages/website")["pages"]):
        here = [it for it in made if it["request"]["page_id"] == page["id"]]
        off = [offer["script_id"] for it in here for offer in offers_used(it)]
        expected = set(loaded(old_page)) - set(off) | {it["request"]["script_id"] for it in here}
        assert here and len(off) == len(set(off))
        assert set(loaded(page)) == expected and paper.weight(expected) <= LIMIT


def try_trade(waiting):
    seen = {"request_id": waiting["request"]["id"], "amount": int(waiting["trade"]["net"])}
    try:
        call("decisions/approve", seen=seen, offer_ids=[offer["id"] for offer in offers_used(waiting)])
        return True
    except Refused as refusal:
        assert "changed_elsewhere" in str(refusal) or "limit" in str(refusal) or "needed" in str(refusal)
        return False


def approve_remaining_trades(paper):
    assert approve_all(paper) > 0


play(race_approvals, grow_a_helper, offer_everything, time_screens, race_trades, approve_remaining_trades)
