#!/usr/bin/env python3
# Takes the largest talk through the built server: 40 sections and 180 minutes, with reports that
# each have as many stretches as there's room for. It's given twice, at the two ends of the longest
# series. The script then kills the server, and reads the findings and the comparison from a new one,
# which has no open joining.
import json
import os
import re
import subprocess
import tempfile
import time
import urllib.request

URL = os.environ["URL"]
LISTENERS = 6
SECTIONS = [{"id": n, "title": "ψ" * 160, "minutes": 4 + n % 2} for n in range(40)]
OUTLINE = {"title": "ψ" * 160, "date": "2027-03-01", "sections": SECTIONS}


def wait_for(find):
    deadline = time.monotonic() + 30
    while time.monotonic() < deadline:
        try:
            if found := find():
                return found
        except OSError:
            pass
        time.sleep(0.05)
    raise TimeoutError


def start(folder, **more):
    settings = {"DATA": f"{folder}/data", "SMTP": "log"} | more
    with open(f"{folder}/log", "ab") as log:
        return subprocess.Popen(os.environ["PROGRAM"], env=os.environ | settings, stdout=log, stderr=log)


def wait_until_up():
    wait_for(lambda: urllib.request.urlopen(f"{URL}/healthz", timeout=5).status == 200)


class Person:
    def __init__(self, name, folder):
        self.browser = urllib.request.build_opener(urllib.request.HTTPCookieProcessor())
        details = {"name": name, "email": f"{name}@example.com", "password": "a-long-password"}
        mail = re.compile(name + r"@example\.com.*?\b(\w{4}-\w{4}-\w{4})\b", re.DOTALL)
        self.call("account/join", **details)
        code = wait_for(lambda: mail.search(open(f"{folder}/log").read()))[1]
        self.call("account/join", code=code, **details)

    def call(self, name, /, **arguments):
        headers = {"content-type": "application/json", "origin": URL}
        request = urllib.request.Request(f"{URL}/_calls/{name}", json.dumps(arguments).encode(), headers)
        return json.load(self.browser.open(request, timeout=30))


def give_talk(speaker, talk, listeners):
    speaker.call("stages/open", id=talk)

    # Everyone misses each even minute, and says so twenty times over.
    stretches = [{"from": minute, "to": minute + 1} for minute in range(0, 180, 2)] * 20
    for number, listener in enumerate(listeners):
        report = {"background": ["specialist", "outsider"][number % 2], "stretches": stretches}
        saved = listener.call("reports/send", id=talk, sections=SECTIONS, change={"now": report})
        assert len(saved["stretches"]) == 90, saved

    speaker.call("stages/close", seen={"id": talk, "stage": "open", "has_enough_reports": True})


with tempfile.TemporaryDirectory() as folder:
    server = start(folder, OPEN_JOINING="true")
    try:
        wait_until_up()
        speaker = Person("speaker", folder)
        listeners = [Person(f"listener{number}", folder) for number in range(LISTENERS)]
        talk = last = speaker.call("talks/create", outline=OUTLINE)
        for _ in range(299):
            last = speaker.call("talks/rehearse_again", id=last, outline=OUTLINE)
        give_talk(speaker, talk, listeners)
        give_talk(speaker, last, listeners)
        server.kill()
        server.wait()
        server = start(folder)
        wait_until_up()
        found = speaker.call("results/get", id=talk)
        compared = speaker.call("comparisons/get", id=last, earlier_id=talk)
        for_hints = speaker.call("comparisons/latest_before", id=last)
        listed = speaker.call("talks/overview")["mine"]
    finally:
        server.kill()
        server.wait()

assert found["everyone"]["following"] == [0, LISTENERS] * 90
assert found["groups"]["outsiders"]["following"] == [0, LISTENERS // 2] * 90

# A section of five minutes has three even ones if it starts on one, as every other one does.
assert [section["minutes_missed"] for section in found["ranking"]] == [3 * LISTENERS] * 10 + [2 * LISTENERS] * 30
assert [section["position"] for section in found["ranking"][:10]] == list(range(1, 40, 4))

assert compared["earlier"] == for_hints == {"number": 1, "outline": OUTLINE, "found": found}
assert compared["later"] == {"number": 300, "outline": OUTLINE, "found": found}
assert [talk["place"] for talk in listed] == [{"number": 300 - n, "count": 300} for n in range(300)]
