#!/usr/bin/env python3
"""Races approvals on a large newspaper, times its screens, and approves thousands of requests at once."""
import time
from calls import URL, ada, call, lead
from chromium import Chromium
from paper import PAGES, SCRIPTS, approve_all, grow_a_helper, play, race_approvals, time_screens, waiting_requests


def decline_the_rest(_paper):
    for request in waiting_requests():
        call("decisions/decline", id=request["id"], reason="No room.")


def approve_200_on_screen(paper):
    ask_on_new_pages("Section", 10, list(paper.needs)[:20])
    chromium = Chromium()
    try:
        _, session = chromium.open(f"{URL}/requests", lead)
        chromium.press(session, ".ready button", until=".asked")
        began = time.time()
        report = chromium.press(session, "dialog .primary", until=".report b")
        seconds = time.time() - began
    finally:
        chromium.close()
    print(f'The screen said "{report}" after {seconds:.2f} s')
    assert report == "Approved 200 of 200" and seconds <= 10


def approve_2400_in_one_call(paper):
    ask_on_new_pages("Edition", PAGES, paper.needs)
    assert approve_all(paper) == PAGES * SCRIPTS


def ask_on_new_pages(name, count, scripts):
    pages = [call("pages/add", details={"name": f"{name} {n}", "limit": 100_000}) for n in range(count)]
    for script in scripts:
        call("requests/make", ada, script_id=script, page_ids=pages, reason="A new deal.")


play(
    race_approvals,
    time_screens,
    grow_a_helper,
    time_screens,
    decline_the_rest,
    approve_200_on_screen,
    approve_2400_in_one_call,
)
