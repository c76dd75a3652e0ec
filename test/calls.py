"""Calls the built server as its page does, for the lead or for Ada in Advertising."""
import http.cookiejar, json, os, re, time, urllib.error, urllib.request, uuid
from decimal import Decimal

URL = os.environ["URL"]
LOGIN = {"email": "lead@example.com", "password": "a-long-password"}

# Each person's cookies.
lead, ada = http.cookiejar.CookieJar(), http.cookiejar.CookieJar()


def browser(person):
    return urllib.request.build_opener(
        urllib.request.ProxyHandler({}), urllib.request.HTTPCookieProcessor(person)
    )


class Refused(Exception):
    pass


def call(path, person=lead, **arguments):
    headers = {"Content-Type": "application/json", "Origin": URL, "Idempotency-Key": str(uuid.uuid4())}
    request = urllib.request.Request(f"{URL}/_calls/{path}", json.dumps(arguments).encode(), headers)
    try:
        return json.loads(browser(person).open(request, timeout=30).read() or "null", parse_float=Decimal)
    except urllib.error.HTTPError as error:
        raise Refused(f"{path}: {error.code} {error.read().decode()}") from None


def wait_for_server():
    for _ in range(200):
        try:
            return browser(lead).open(f"{URL}/healthz", timeout=5).close()
        except OSError:
            time.sleep(0.1)
    raise SystemExit("the server didn't start")


def invite_ada():
    call("people/invite", name="Ada", email="ada@example.com", role="advertising")
    for _ in range(200):
        with open("server.log") as mail:
            if link := re.search(r"/reset#([\w-]+)", mail.read()):
                call("reset/set_password", ada, code=link[1], password=LOGIN["password"])
                return call("account/sign_in", ada, email="ada@example.com", password=LOGIN["password"])
        time.sleep(0.1)
    raise SystemExit("the invitation wasn't mailed")
