#!/usr/bin/env python3
# Runs the built program against two real servers that hold a large charity. Each household is made
# from a story whose right outcome is known, and then every list is shuffled.
import collections
import csv
import http.server
import json
import os
import random
import subprocess
import sys
import threading
import urllib.parse

HOUSEHOLDS = int(sys.argv[1]) if len(sys.argv) > 1 else 100_000
PAGE_SIZE = 5000
DATABASE_LISTS = {"households", "contacts", "gifts", "pledges"}

rng = random.Random(1)
lists = collections.defaultdict(list)
expected = {}  # each listed household's letter and suggested amount
received = owed = 0


def add(name, /, **fields):
    fields["id"] = str(len(lists[name]))
    lists[name].append(fields)
    return fields["id"]


def party(name, declined=False, **fields):
    return add(name, name=f"Zoë {len(lists[name])}", declined_appeals=declined, **fields)


def pay(name, date, amount, **fields):
    global received
    received += amount if date.startswith("2026") else 0
    if name == "gifts":
        return add(name, date=date, amount=amount, **fields)
    donation = add(name, date=date, amount=amount, status="settled", **fields)
    if rng.random() < 0.5:
        add("gifts", date=date, amount=amount, donation_id=donation)


firm = party("contacts", organization=True)
for n in range(HOUSEHOLDS):
    story = rng.choice(["lapsed", "online", "fund", "match", "page", "plan", "payroll", "pledge"])
    decliner = rng.randrange(30)
    amount = 20 * rng.randrange(2, 40)
    home = party("households", decliner == 0, address=f"{n} Elm St")
    contact = party("contacts", household_id=home)
    old_contact = party("contacts", decliner == 1, merged_into=contact, emails=[f"{n}@example.org"])
    supporter = party("supporters")
    party("supporters", decliner == 2, merged_into=supporter, email=f"{n}@EXAMPLE.org")
    for year in (2020, 2021):
        pay("gifts", f"{year}-12-01", amount, payer_id=old_contact)

    if story == "lapsed":
        outcome = "we_miss_you", amount * 3 // 4
    elif story == "online":
        pay("donations", "2026-04-01", amount, payer_id=supporter)
        outcome = "thank_you", amount
    elif story == "fund":
        pay("gifts", "2026-04-01", amount, via="family_fund", payer_id=firm, credited_ids=[contact, old_contact])
        outcome = "thank_you", amount
    elif story == "match":
        pay("gifts", "2026-04-01", 5000, via="employer_match", payer_id=firm, credited_ids=[contact])
        outcome = "renewal", -(-amount * 11 // 50) * 5
    elif story == "page":
        pay("donations", "2026-04-01", 5000, page_id=add("pages", owner_id=supporter))
        outcome = "fundraiser", amount
    elif story == "plan":
        plan = add("plans", supporter_id=supporter, amount=amount, status="active")
        for month in range(1, 12):
            pay("donations", f"2026-{month:02}-01", amount, payer_id=supporter, plan_id=plan)
        outcome = "monthly", 2 * amount
    elif story == "payroll":
        for month in range(7, 11):
            pay("gifts", f"2026-{month:02}-28", amount, via="payroll", payer_id=firm, credited_ids=[contact])
        outcome = "monthly", 2 * amount
    else:
        pledge = add("pledges", contact_id=old_contact, date="2026-01-01", amount=4 * amount, installment=amount)
        pay("donations", "2026-04-01", amount, payer_id=supporter, pledge_id=pledge)
        owed += 3 * amount
        outcome = "pledge_reminder", amount

    if decliner > 2:
        expected[f"household:{home}"] = (outcome[0], f"{outcome[1]}.00")

for items in lists.values():
    rng.shuffle(items)


class Lists(http.server.BaseHTTPRequestHandler):
    def do_GET(self):
        url = urllib.parse.urlparse(self.path)
        name = url.path[1:]
        assert (name in DATABASE_LISTS) == (self.server is database)
        assert self.headers["Authorization"] == f"Bearer {self.server.token}"
        start = int(urllib.parse.parse_qs(url.query).get("cursor", [0])[0])
        end = start + PAGE_SIZE
        page = {"items": lists[name][start:end], "next": str(end) if end < len(lists[name]) else None}
        body = json.dumps(page).encode()
        self.send_response(200)
        self.send_header("Content-Length", str(len(body)))
        self.end_headers()
        self.wfile.write(body)

    def log_message(self, *_):
        pass


def start_server(prefix):
    server = http.server.ThreadingHTTPServer(("127.0.0.1", 0), Lists)
    server.token = os.environ[f"{prefix}_TOKEN"] = f"placeholder-{prefix}"
    os.environ[f"{prefix}_URL"] = f"http://127.0.0.1:{server.server_port}"
    threading.Thread(target=server.serve_forever, daemon=True).start()
    return server


def sheet(name):
    with open(f"out/{name}.csv", encoding="utf-8-sig", newline="") as file:
        return list(csv.DictReader(file))


database = start_server("DONOR_DB")
start_server("GIVING")
command = [os.environ["PROGRAM"], "--out", "out", "--as-of", "2026-11-15"]
summary = subprocess.run(command, check=True, stdout=subprocess.PIPE, text=True).stdout
print(summary, {name: len(items) for name, items in lists.items()})

assert f"2026-11-15: {received:,}.00\nPledged and not yet received: {owed:,}.00\n" in summary
assert sum(float(row["counted"]) for row in sheet("gifts")) == received
appeals = sheet("appeals")
assert len(appeals) == len(expected)
assert {row["household"]: (row["letter"], row["suggested"]) for row in appeals} == expected
assert all(row["name"].startswith("Zoë") for row in appeals)
assert len(sheet("left-off")) == HOUSEHOLDS - len(expected) + 1  # and the firm
assert sheet("review") == []
