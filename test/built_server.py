# What the scripts use to start the built server and call it.
import json
import os
import re
import subprocess
import time
import urllib.request

URL = os.environ["URL"]


def wait_for(find):
    deadline = time.monotonic() + 30
    while time.monotonic() < deadline:
        try:
            if found := find():
                return found
        except OSError:
            pass
        time.sleep(0.05)
    raise TimeoutError


def start(folder, **more):
    settings = {"DATA": f"{folder}/data", "SMTP": "log"} | more
    with open(f"{folder}/log", "ab") as log:
        return subprocess.Popen(os.environ["PROGRAM"], env=os.environ | settings, stdout=log, stderr=log)


def wait_until_up():
    wait_for(lambda: urllib.request.urlopen(f"{URL}/healthz", timeout=5).status == 200)


class Person:
    # Given the server's folder, they join with the code in its log. Otherwise they sign in.
    def __init__(self, name, folder=None):
        self.browser = urllib.request.build_opener(urllib.request.HTTPCookieProcessor())
        details = {"name": name, "email": f"{name}@example.com", "password": "a-long-password"}
        if folder is None:
            self.call("account/sign_in", email=details["email"], password=details["password"])
            return

        mail = re.compile(name + r"@example\.com.*?\b(\w{4}-\w{4}-\w{4})\b", re.DOTALL)
        self.call("account/join", **details)
        code = wait_for(lambda: mail.search(open(f"{folder}/log").read()))[1]
        self.call("account/join", code=code, **details)

    def call(self, name, /, **arguments):
        headers = {"content-type": "application/json", "origin": URL}
        request = urllib.request.Request(f"{URL}/_calls/{name}", json.dumps(arguments).encode(), headers)
        return json.load(self.browser.open(request, timeout=30))
