"""Starts the built server for the scripts beside this file, and calls it as the page would."""
import contextlib
import http.cookiejar
import json
import os
import re
import subprocess
import time
import urllib.error
import urllib.request

URL = f"http://127.0.0.1:{os.environ['PORT']}"
PASSWORD = "choose-a-password"
LOG = "server.log"


def wait_for(pattern):
    """Returns the first match of the pattern in what the server prints."""
    for _ in range(600):
        with open(LOG) as log:
            printed = log.read()
        if found := re.search(pattern, printed):
            return found
        time.sleep(0.1)
    raise AssertionError(f"the server never printed {pattern}:\n{printed}")


@contextlib.contextmanager
def server(**settings):
    with open(LOG, "w") as log:
        process = subprocess.Popen(
            [os.environ["PROGRAM"]], env=os.environ | settings, stdout=log, stderr=log
        )
    try:
        wait_for(r"ready \d+")
        yield
    finally:
        process.terminate()
        process.wait()


class Client:
    def __init__(self):
        cookies = urllib.request.HTTPCookieProcessor(http.cookiejar.CookieJar())
        self.opener = urllib.request.build_opener(urllib.request.ProxyHandler({}), cookies)

    def get_bytes(self, path):
        return self.opener.open(URL + path, timeout=60).read()

    def get(self, path):
        return self.get_bytes(path).decode("utf-8-sig")

    def call(self, export, /, **arguments):
        body = json.dumps(arguments).encode()
        headers = {"content-type": "application/json"}
        request = urllib.request.Request(f"{URL}/_calls/{export}", body, headers)
        return json.load(self.opener.open(request, timeout=60))

    def refusal(self, export, /, **arguments):
        """Returns the status with which a call is refused, or None if it works."""
        try:
            self.call(export, **arguments)
        except urllib.error.HTTPError as error:
            return error.code


def invited(admin, name, email):
    """Takes a server that was started with SMTP=log."""
    admin.call("people/invite", name=name, email=email, role="member")
    code = wait_for(rf'(?s)to "{email}".*?{URL}/reset#(\w+)')[1]
    Client().call("reset/set_password", code=code, password=PASSWORD)
    return signed_in(email)


def signed_in(email):
    client = Client()
    client.call("account/sign_in", email=email, password=PASSWORD)
    return client
