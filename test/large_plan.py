#!/usr/bin/env python3
"""Runs the built server with a large plant, and 1,000 shutdowns and 300 breakdowns over two years.

Each approval and refusal is compared with a model here, which shares no code with the server.
The page is then timed in Chromium, since that's where dates are searched for, and 200 more
requests are approved there in one go.
"""
import contextlib
import datetime
import json
import os
import random
import re
import select
import shutil
import subprocess
import tempfile
import time
import urllib.error
import urllib.request

URL = os.environ["URL"]
PASSWORD = "a-long-password"
SETTINGS = {"ADMIN_EMAIL": "manager@example.com", "ADMIN_PASSWORD": PASSWORD, "SMTP": "log"}
CAPACITY = {"intake": 33_000, "filtering": 32_000, "salt_removal": 30_000}
UNITS_PER_STAGE, DEMAND, JOBS, BREAKDOWNS, READY = 20, 510_000, 1_000, 300, 200
SCREEN_SECONDS = 15  # This leaves room for a slow machine.


def wait_for(find):
    for _ in range(600):
        with contextlib.suppress(OSError):
            if found := find():
                return found
        time.sleep(0.1)
    raise TimeoutError


@contextlib.contextmanager
def server(settings):
    with open("server.log", "a") as log:
        process = subprocess.Popen([os.environ["PROGRAM"]], env=os.environ | settings, stdout=log, stderr=log)
    try:
        wait_for(lambda: urllib.request.urlopen(f"{URL}/healthz"))
        yield
    finally:
        process.kill()
        process.wait()


class Client:
    def __init__(self, email=None):
        self.cookies = urllib.request.HTTPCookieProcessor()
        self.opener = urllib.request.build_opener(self.cookies)
        if email:
            self.call("account/sign_in", email=email, password=PASSWORD)

    def call(self, path, **arguments):
        headers = {"content-type": "application/json", "origin": URL}
        request = urllib.request.Request(f"{URL}/_calls/{path}", json.dumps(arguments).encode(), headers)
        return json.loads(self.opener.open(request).read() or "null")


class Tab:
    """A tab of Chromium, which takes DevTools commands on descriptor 3 and answers on 4.

    Each user needs their own. A page reloads if its user changes, and that can cancel the next navigation.
    """

    def __init__(self, client):
        program = next(filter(None, map(shutil.which, ["chromium", "chromium-browser", "google-chrome"])))
        profile = tempfile.mkdtemp(dir=os.getcwd())
        flags = ["--headless", "--no-sandbox", "--remote-debugging-pipe", f"--user-data-dir={profile}"]
        command = ["sh", "-c", 'exec "$@" 3<&0 4>&1 >/dev/null 2>&1', "sh", program, *flags]
        self.process = subprocess.Popen(command, stdin=subprocess.PIPE, stdout=subprocess.PIPE, bufsize=0)
        self.unread, self.count, self.session, self.deadline = b"", 0, {}, time.monotonic() + 60
        target = self.send("Target.createTarget", url="about:blank")["targetId"]
        self.session = self.send("Target.attachToTarget", targetId=target, flatten=True)
        for cookie in client.cookies.cookiejar:
            self.send("Network.setCookie", name=cookie.name, value=cookie.value, url=URL, secure=cookie.secure)

    def send(self, method, **params):
        self.count += 1
        message = {"id": self.count, "method": method, "params": params} | self.session
        self.process.stdin.write(json.dumps(message).encode() + b"\0")
        while True:
            while b"\0" not in self.unread:
                left = self.deadline - time.monotonic()
                if left <= 0 or not select.select([self.process.stdout], [], [], left)[0]:
                    raise TimeoutError
                self.unread += self.process.stdout.read(1 << 16)
            text, self.unread = self.unread.split(b"\0", 1)
            if (reply := json.loads(text)).get("id") == self.count:
                return reply.get("result", {})

    def evaluate(self, expression):
        return self.send("Runtime.evaluate", expression=expression).get("result", {}).get("value")

    def wait_until(self, expression):
        while not (value := self.evaluate(expression)):
            time.sleep(0.05)
        return value

    def check_opens(self, address, part):
        """Fails unless the element that `part` selects is drawn in time."""
        self.deadline = time.monotonic() + SCREEN_SECONDS
        try:
            self.send("Page.navigate", url=URL + address)
            self.wait_until(f"document.querySelector({json.dumps(part)}) != null")
        except TimeoutError:
            raise AssertionError(f"{address} wasn't drawn in {SCREEN_SECONDS} s") from None

    def press(self, button, part):
        """Presses until the element that `part` selects is drawn, and returns its text.

        The server may have drawn the button before the page's script is there to hear it.
        """
        self.deadline = time.monotonic() + SCREEN_SECONDS
        text = f"document.querySelector({json.dumps(part)})?.textContent"
        try:
            return self.wait_until(f"{text} ?? document.querySelector({json.dumps(button)})?.click()")
        except TimeoutError:
            raise AssertionError(f"{button} didn't bring {part} in {SCREEN_SECONDS} s") from None

    def close(self):
        self.process.stdin.close()  # Chromium quits when its pipe is closed.
        self.process.wait()


def mailed_codes():
    with open("server.log") as log:
        return re.findall(r"/reset#([\w-]+)", log.read())


def invite_engineer(manager, stage):
    email, sent = f"{stage}@example.com", len(mailed_codes())
    manager.call("people/invite", name=stage, email=email, role=f"{stage}_engineer")
    code = wait_for(lambda: mailed_codes()[sent:])[0]
    Client().call("reset/set_password", code=code, password=PASSWORD)
    return Client(email)


def date(day):
    return str(datetime.date(1970, 1, 1) + datetime.timedelta(day))


def output(stopped):
    working = {stage: UNITS_PER_STAGE - sum(it == stage for it, _ in stopped) for stage in CAPACITY}
    return min(working[stage] * CAPACITY[stage] for stage in CAPACITY)


def is_approved(manager, shutdown, loss):
    try:
        manager.call("approvals/approve", seen=shutdown, loss=loss)
    except urllib.error.HTTPError as refusal:
        message = json.load(refusal)["message"]
        assert "below demand" in message, message
        return False
    return True


def report_breakdowns(engineers, units, stopped):
    """Closes all but one in each stage, of which the longest lasts to the end of the plan."""
    first, last = min(stopped), max(stopped)
    still_open = dict(zip(units[::UNITS_PER_STAGE], [last, first + 90, first + 10]))
    closed = [(units[n % len(units)], last) for n in range(BREAKDOWNS - len(still_open))]
    for number, ((stage, unit_id), expected) in enumerate(closed + list(still_open.items())):
        engineer = engineers[stage]
        report = {"unit_id": unit_id, "account": "é" * 80, "expected_last": date(expected)}
        breakdown_id = engineer.call("breakdowns/report", **report)
        if number < len(closed):
            seen = next(it for it in engineer.call("overview/current")["breakdowns"] if it["id"] == breakdown_id)
            engineer.call("breakdowns/back_in_service", seen=seen)
    for unit, expected in still_open.items():
        for day in range(first, expected + 1):
            stopped[day].add(unit)


def fill_plan(manager):
    """Returns how many shutdowns were approved, and the units that are then stopped on each day."""
    engineers = {stage: invite_engineer(manager, stage) for stage in CAPACITY}
    units = [
        (stage, manager.call("units/add", stage=stage, details={"name": f"{stage} {n}", "capacity": capacity}))
        for stage, capacity in CAPACITY.items()
        for n in range(UNITS_PER_STAGE)
    ]
    first = manager.call("overview/current")["today"] + 2  # The test may run across midnight.
    last = first + 728
    manager.call("demand/set_days", first=date(first), last=date(last), volume=DEMAND)

    chance, stopped, approved = random.Random(1), {day: set() for day in range(first, last + 1)}, 0
    report_breakdowns(engineers, units, stopped)
    for number in range(JOBS):
        unit = stage, unit_id = chance.choice(units)
        length = chance.choice([1, 2, 3, 5, 8, 14])
        start = chance.randint(first, last - length + 1)
        job = {
            "title": f"Job {number}", "unit_id": unit_id, "length": length, "start": date(start), "note": "",
            "earliest": date(first), "deadline": date(last),
        }
        shutdown_id = engineers[stage].call("shutdowns/request", job=job)
        shutdown = {"id": shutdown_id, "stage": stage, "job": job, "status": "requested", "revision": 0}

        days = range(start, start + length)
        loss = sum(output(stopped[day]) - output(stopped[day] | {unit}) for day in days)
        fits = all(output(stopped[day] | {unit}) >= DEMAND for day in days)
        assert is_approved(manager, shutdown, loss) == fits, shutdown
        if fits:
            approved += 1
            for day in days:
                stopped[day].add(unit)
    return approved, stopped


def request_ready(manager, stopped):
    """Requests jobs that fit together and can't be moved. Returns their ids, and what they'd lose."""
    engineers = {stage: Client(f"{stage}@example.com") for stage in CAPACITY}
    units = [(it["stage"], it["id"]) for it in manager.call("overview/current")["units"]]
    chance, ids, loss = random.Random(2), set(), 0
    while len(ids) < READY:
        unit = stage, unit_id = chance.choice(units)
        length = chance.choice([1, 2, 3, 5, 8, 14])
        start = chance.randint(min(stopped), max(stopped) - length + 1)
        days = range(start, start + length)
        if any(output(stopped[day] | {unit}) < DEMAND for day in days):
            continue
        job = {
            "title": "é" * 80, "unit_id": unit_id, "length": length, "start": date(start), "note": "é" * 1_000,
            "earliest": date(start), "deadline": date(days[-1]),
        }
        ids.add(engineers[stage].call("shutdowns/request", job=job))
        for day in days:
            loss += output(stopped[day]) - output(stopped[day] | {unit})
            stopped[day].add(unit)
    return ids, loss


def approved_ids(manager):
    return {it["id"] for it in manager.call("overview/current")["shutdowns"] if it["status"] == "approved"}


def check_ready_list(manager, stopped):
    (ids, loss), before = request_ready(manager, stopped), approved_ids(manager)
    with contextlib.closing(Tab(manager)) as tab:
        tab.check_opens("/approvals", "main header button")
        assert tab.press("main header button", "dialog .together strong") == f"{loss:,} m³"
        assert tab.press("dialog button.primary", ".report p") == f"{READY} requests were approved."
    assert approved_ids(manager) == before | ids


def check_screens(manager):
    # With this much to spare, no intake job would gain by moving, so the overview goes through them all.
    for unit in manager.call("overview/current")["units"]:
        if unit["stage"] == "intake":
            was = {"name": unit["name"], "capacity": CAPACITY["intake"]}
            manager.call("units/update", id=unit["id"], change={"was": was, "now": was | {"capacity": 60_000}})

    engineer, jobs = Client("intake@example.com"), manager.call("overview/current")["shutdowns"]
    own_jobs = [it for it in jobs if it["stage"] == "intake" and it["status"] == "approved"]
    longest = max(own_jobs, key=lambda it: it["job"]["length"])["id"]
    broken = manager.call("overview/current")["breakdowns"][-3]["id"]
    screens = {
        "/approvals": ".request-card",
        "/": ".prompts",
        "/?is_quarter=true&with_requests=true": ".prompts",
        "/shutdowns?with_closed=true": ".row-link",
        f"/shutdowns/{longest}": ".cost",
        "/breakdowns?with_closed=true": ".row-link",
        f"/breakdowns/{broken}": ".history",
        "/demand": "tbody tr",
        "/plant": ".stage-card",
    }
    planners = {"/new?days=90": ".months", f"/shutdowns/{longest}/edit": ".months"}
    for client, own_screens in [(manager, screens), (engineer, screens | planners)]:
        with contextlib.closing(Tab(client)) as tab:
            for address, part in own_screens.items():
                tab.check_opens(address, part)


def main():
    with server({}):  # It has to start with no settings and no data.
        pass
    with server(SETTINGS):
        approved, stopped = fill_plan(Client(SETTINGS["ADMIN_EMAIL"]))
    assert 0 < approved < JOBS, "the plan should have both approvals and refusals"
    with server(SETTINGS):
        manager = Client(SETTINGS["ADMIN_EMAIL"])
        shutdowns = manager.call("overview/current")["shutdowns"]
        check_ready_list(manager, stopped)
        check_screens(manager)
    assert len(shutdowns) == JOBS
    assert sum(it["status"] == "approved" for it in shutdowns) == approved


if __name__ == "__main__":
    with tempfile.TemporaryDirectory() as folder:
        os.chdir(folder)
        main()
