#!/usr/bin/env python3
"""Fills the built server with 20,000 containers, checks its totals and imports, and times each."""
import datetime
import http.client
import json
import os
import subprocess
import tempfile
import time
import uuid

LINES = [f"L{first}{second}" for first in "AB" for second in "ABCDEFGHIJ"]
BATCH = 500  # The most arrivals that one call takes.
SYMBOLS = "0123456789A BCDEFGHIJK LMNOPQRSTU VWXYZ"
DIRECTOR = {"email": "director@example.com", "password": str(uuid.uuid4())}


class Client:
    def __init__(self, port):
        self.port, self.cookie = port, ""

    def call(self, export, **arguments):
        connection = http.client.HTTPConnection("127.0.0.1", self.port, timeout=60)
        connection.request("POST", f"/_calls/{export}", json.dumps(arguments), {
            "content-type": "application/json",
            "cookie": self.cookie,
            "idempotency-key": str(uuid.uuid4()),
            "origin": f"http://127.0.0.1:{self.port}",
        })
        reply = connection.getresponse()
        body = reply.read()
        assert reply.status == 200, (export, reply.status, body)
        self.cookie = reply.getheader("set-cookie", self.cookie).split(";")[0]
        return json.loads(body)

    def timed(self, export, **arguments):
        began = time.monotonic()
        result = self.call(export, **arguments)
        print(f"{export}: {(time.monotonic() - began) * 1000:.0f} ms")
        return result


def container_number(line, serial):
    first_ten = f"{line}U{serial:06}"
    return first_ten + str(sum(SYMBOLS.index(c) << i for i, c in enumerate(first_ten)) % 11 % 10)


def flat_edition(starts, rate, steps=(), free_days=3):
    tariff = {"free_days": free_days, "first_rate": rate, "steps": steps}
    schedule = dict.fromkeys(["dry_20", "dry_40", "reefer", "dangerous"], tariff)
    return {"title": "Flat", "starts": str(starts), "transition": "switch", "schedule": schedule}


def extra_days_edition(starts, free_days):
    return {**flat_edition(starts, 10.25, free_days=free_days), "transition": "switch_with_free_days"}


def publish(client, edition):
    draft = client.call("drafts/add", edition=edition)
    proposal, _ = client.timed("impact/preview", id=draft, days=30)["ready"]
    seen = {"book_hash": proposal["book_hash"], "edition": edition}
    client.timed("editions/publish", id=draft, seen=seen)
    return proposal


def fill_yard(client, arrived):
    publish(client, flat_edition(arrived, 10))
    for line in LINES:
        client.call("lines/add", name=f"Line {line}", code=line)
        for first in (0, BATCH):
            numbers = ",".join(container_number(line, first + i) for i in range(BATCH))
            client.call("gate/arrive", numbers=numbers, line=line, kind="reefer", arrived=str(arrived))


def check_large_yard(client):
    today = datetime.date.fromisoformat(client.call("editions/today"))
    arrived = today - datetime.timedelta(days=19)
    fill_yard(client, arrived)

    late_rise = flat_edition(today + datetime.timedelta(days=5), 10, [{"from_day": 365, "rate": 11}])
    draft = client.call("drafts/add", edition=late_rise)
    for days in (7, 90):
        proposal, _ = client.timed("impact/preview", id=draft, days=days)["ready"]
        first_changes = [line["first_change"] for line in proposal["lines"]]
        assert first_changes == [str(arrived + datetime.timedelta(days=364))] * 20

    proposal = publish(client, flat_edition(today + datetime.timedelta(days=5), 10.25))
    assert [line["yard"]["change"] for line in proposal["lines"]] == [1000 * 30 * 0.25] * 20

    # Every container has paid for a day, so none gets these.
    longer = extra_days_edition(today + datetime.timedelta(days=6), 90)
    assert [line["yard"]["change"] for line in publish(client, longer)["lines"]] == [0] * 20

    # The day is read again, in case midnight has passed.
    overview = client.timed("overview/get")
    paid_days = (datetime.date.fromisoformat(overview["today"]) - arrived).days + 1 - 3
    assert sum(line["so_far"] for line in overview["lines"]) == 20_000 * paid_days * 10
    assert client.timed("containers/list", status="in_yard", query={})["total"] == 20_000
    assert len({row["number"] for row in client.timed("statements/for_month")["rows"]}) == 1000


def check_extra_free_days(client):
    """Each of a dozen editions gives the whole yard a week more."""
    today = datetime.date.fromisoformat(client.call("editions/today"))
    fill_yard(client, today)
    for weeks in range(12):
        starts = today + datetime.timedelta(days=3 + 7 * weeks)
        proposal = publish(client, extra_days_edition(starts, 10 + 7 * weeks))
        assert [line["first_change"] for line in proposal["lines"]] == [str(starts)] * 20
        saving = 7 * 10.25 if weeks else 30 * 10 - 23 * 10.25
        assert [line["yard"]["change"] for line in proposal["lines"]] == [-1000 * saving] * 20

    rows = client.timed("containers/list", status="in_yard", query={})["rows"]
    assert {row["free_days"] for row in rows} == {87}


def check_large_book(client):
    """A director can still publish once the book is too large for a request."""
    today = datetime.date.fromisoformat(client.call("editions/today"))
    most_steps = [{"from_day": day, "rate": 99_000 + day} for day in range(5, 366)]
    for ahead in range(2, 47):
        publish(client, flat_edition(today + datetime.timedelta(days=ahead), 10, most_steps))
    assert len(json.dumps(client.call("editions/book"), separators=",:")) > 2_000_000


def import_and_undo(client, rows, change):
    """Imports 5,000 moves, in a log of nearly 1 MB. `change` gives what they add through a day."""
    log = "Container,Move,Date,Line,Type,Note\n" + "\n".join(f"{row},".ljust(198, "x") for row in rows)
    check = client.timed("imports/check", log=log)
    assert [row["outcome"] for row in check["rows"]] == ["new"] * 5000
    assert sum(line["change"] for line in check["lines"]) == change(datetime.date.fromisoformat(check["today"]))

    recorded = client.timed("imports/record", log=log, seen=check["new_moves"])
    assert len(client.timed("past_imports/moves_of", id=recorded)) == 5000
    assert {row["outcome"] for row in client.timed("imports/check", log=log)["rows"]} == {"known"}
    client.timed("past_imports/undo", id=recorded, reason="A trial")
    assert client.call("imports/check", log=log)["new_moves"] == check["new_moves"]


def check_large_imports(client):
    today = datetime.date.fromisoformat(client.call("editions/today"))
    days = [today - datetime.timedelta(days=365 - i) for i in range(250)]
    fill_yard(client, days[0])

    arrivals = [f"{container_number('NEW', i)},IN,{days[0]},LAA,RF" for i in range(5000)]
    import_and_undo(client, arrivals, lambda last: 5000 * 10 * ((last - days[0]).days + 1 - 3))
    departures = [f"{container_number(line, i)},OUT,{days[9]},{line},RF" for line in LINES for i in range(250)]
    import_and_undo(client, departures, lambda last: -5000 * 10 * (last - days[9]).days)
    daily_visits = [
        f"{container_number('NEW', i)},{move},{day},LAA,RF"
        for i in range(10) for day in days for move in ("OUT", "IN")
    ]
    import_and_undo(client, daily_visits, lambda last: 0)
    assert client.call("containers/list", status="in_yard", query={})["total"] == 20_000


def on_new_server(check):
    with tempfile.TemporaryDirectory() as folder:
        server = subprocess.Popen([os.environ["PROGRAM"]], stdout=subprocess.PIPE, env={
            "PORT": os.environ["PORT"],
            "DATA": folder,
            "ADMIN_EMAIL": DIRECTOR["email"],
            "ADMIN_PASSWORD": DIRECTOR["password"],
        })
        try:
            _ready, port = server.stdout.readline().split()
            client = Client(int(port))
            client.call("account/sign_in", **DIRECTOR)
            check(client)
        finally:
            server.terminate()
            server.wait()


on_new_server(check_large_yard)
on_new_server(check_extra_free_days)
on_new_server(check_large_book)
on_new_server(check_large_imports)
