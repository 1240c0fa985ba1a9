#!/usr/bin/env python3
"""Runs the built server with a large plant and 1,000 shutdowns over two years.

Each approval and refusal is compared with a model here, which shares no code with the server.
"""
import contextlib
import datetime
import json
import os
import random
import re
import subprocess
import tempfile
import time
import urllib.error
import urllib.request

URL = os.environ["URL"]
PASSWORD = "a-long-password"
SETTINGS = {"ADMIN_EMAIL": "manager@example.com", "ADMIN_PASSWORD": PASSWORD, "SMTP": "log"}
CAPACITY = {"intake": 33_000, "filtering": 32_000, "salt_removal": 30_000}
UNITS_PER_STAGE, DEMAND, JOBS = 20, 510_000, 1_000


def wait_for(find):
    for _ in range(600):
        with contextlib.suppress(OSError):
            if found := find():
                return found
        time.sleep(0.1)
    raise TimeoutError


@contextlib.contextmanager
def server(settings):
    with open("server.log", "a") as log:
        process = subprocess.Popen([os.environ["PROGRAM"]], env=os.environ | settings, stdout=log, stderr=log)
    try:
        wait_for(lambda: urllib.request.urlopen(f"{URL}/healthz"))
        yield
    finally:
        process.kill()
        process.wait()


class Client:
    def __init__(self, email=None):
        self.opener = urllib.request.build_opener(urllib.request.HTTPCookieProcessor())
        if email:
            self.call("account/sign_in", email=email, password=PASSWORD)

    def call(self, path, **arguments):
        headers = {"content-type": "application/json", "origin": URL}
        request = urllib.request.Request(f"{URL}/_calls/{path}", json.dumps(arguments).encode(), headers)
        return json.loads(self.opener.open(request).read() or "null")


def mailed_codes():
    with open("server.log") as log:
        return re.findall(r"/reset#([\w-]+)", log.read())


def invite_engineer(manager, stage):
    email, sent = f"{stage}@example.com", len(mailed_codes())
    manager.call("people/invite", name=stage, email=email, role=f"{stage}_engineer")
    code = wait_for(lambda: mailed_codes()[sent:])[0]
    Client().call("reset/set_password", code=code, password=PASSWORD)
    return Client(email)


def date(day):
    return str(datetime.date(1970, 1, 1) + datetime.timedelta(day))


def output(stopped):
    working = {stage: UNITS_PER_STAGE - sum(it == stage for it, _ in stopped) for stage in CAPACITY}
    return min(working[stage] * CAPACITY[stage] for stage in CAPACITY)


def is_approved(manager, shutdown, loss):
    try:
        manager.call("approvals/approve", seen=shutdown, loss=loss)
    except urllib.error.HTTPError as refusal:
        message = json.load(refusal)["message"]
        assert "below demand" in message, message
        return False
    return True


def fill_plan(manager):
    """Returns how many shutdowns were approved."""
    engineers = {stage: invite_engineer(manager, stage) for stage in CAPACITY}
    units = [
        (stage, manager.call("units/add", stage=stage, details={"name": f"{stage} {n}", "capacity": capacity}))
        for stage, capacity in CAPACITY.items()
        for n in range(UNITS_PER_STAGE)
    ]
    first = manager.call("overview/current")["today"] + 2  # The test may run across midnight.
    last = first + 728
    manager.call("demand/set_days", first=date(first), last=date(last), volume=DEMAND)

    chance, stopped, approved = random.Random(1), {day: set() for day in range(first, last + 1)}, 0
    for number in range(JOBS):
        unit = stage, unit_id = chance.choice(units)
        length = chance.choice([1, 2, 3, 5, 8, 14])
        start = chance.randint(first, last - length + 1)
        job = {
            "title": f"Job {number}", "unit_id": unit_id, "length": length, "start": date(start), "note": "",
            "earliest": date(max(first, start - 30)), "deadline": date(min(last, start + 45)),
        }
        shutdown_id = engineers[stage].call("shutdowns/request", job=job)
        shutdown = {"id": shutdown_id, "stage": stage, "job": job, "status": "requested", "revision": 0}

        days = range(start, start + length)
        loss = sum(output(stopped[day]) - output(stopped[day] | {unit}) for day in days)
        fits = all(output(stopped[day] | {unit}) >= DEMAND for day in days)
        assert is_approved(manager, shutdown, loss) == fits, shutdown
        if fits:
            approved += 1
            for day in days:
                stopped[day].add(unit)
    return approved


def main():
    with server({}):  # It has to start with no settings and no data.
        pass
    with server(SETTINGS):
        approved = fill_plan(Client(SETTINGS["ADMIN_EMAIL"]))
    assert 0 < approved < JOBS, "the plan should have both approvals and refusals"
    with server(SETTINGS):
        shutdowns = Client(SETTINGS["ADMIN_EMAIL"]).call("overview/current")["shutdowns"]
    assert len(shutdowns) == JOBS
    assert sum(it["status"] == "approved" for it in shutdowns) == approved


if __name__ == "__main__":
    with tempfile.TemporaryDirectory() as folder:
        os.chdir(folder)
        main()
