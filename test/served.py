"""Starts the built server for the scripts beside this file, and calls it as the page would."""
import contextlib
import http.cookiejar
import json
import os
import pathlib
import re
import shutil
import subprocess
import tarfile
import time
import urllib.error
import urllib.request

URL = f"http://127.0.0.1:{os.environ['PORT']}"
PASSWORD = "choose-a-password"
LOG = "server.log"


def wait_for(pattern):
    """Returns the first match of the pattern in what the server prints."""
    for _ in range(600):
        with open(LOG) as log:
            printed = log.read()
        if found := re.search(pattern, printed):
            return found
        time.sleep(0.1)
    raise AssertionError(f"the server never printed {pattern}:\n{printed}")


@contextlib.contextmanager
def server(**settings):
    with open(LOG, "w") as log:
        process = subprocess.Popen(
            [os.environ["PROGRAM"]], env=os.environ | settings, stdout=log, stderr=log
        )
    try:
        wait_for(r"ready \d+")
        yield
    finally:
        process.terminate()
        process.wait()


def unpack(archive_name):
    """Replaces any data with what an earlier release saved, and adds that archive's other files."""
    shutil.rmtree("data", ignore_errors=True)
    with tarfile.open(pathlib.Path(__file__).with_name(archive_name)) as archive:
        archive.extractall()


class Client:
    def __init__(self):
        cookies = urllib.request.HTTPCookieProcessor(http.cookiejar.CookieJar())
        self.opener = urllib.request.build_opener(urllib.request.ProxyHandler({}), cookies)

    def get_bytes(self, path):
        return self.opener.open(URL + path, timeout=60).read()

    def get(self, path):
        return self.get_bytes(path).decode("utf-8-sig")

    def call(self, export, /, **arguments):
        body = json.dumps(arguments).encode()
        headers = {"content-type": "application/json"}
        request = urllib.request.Request(f"{URL}/_calls/{export}", body, headers)
        return json.load(self.opener.open(request, timeout=60))

    def refusal(self, export, /, **arguments):
        """Returns the status with which a call is refused, or None if it works."""
        try:
            self.call(export, **arguments)
        except urllib.error.HTTPError as error:
            return error.code


def invited(admin, name, email):
    """Takes a server that was started with SMTP=log."""
    admin.call("people/invite", name=name, email=email, role="member")
    code = wait_for(rf'(?s)to "{email}".*?{URL}/reset#(\w+)')[1]
    Client().call("reset/set_password", code=code, password=PASSWORD)
    return signed_in(email)


def admit(lead, review_id, person, **duties):
    """Has the person ask to join and the lead let them in, and returns their id."""
    person.call("team/ask_to_join", review_id=review_id)
    [applicant] = lead.call("team/roster", review_id=review_id)["applicants"]
    lead.call("team/admit", review_id=review_id, person_id=applicant["id"], duties=duties)
    return applicant["id"]


def recruit(lead, review_id, name, email, **duties):
    """Takes a lead who is also an admin. Returns the new teammate, and their id."""
    person = invited(lead, name, email)
    return person, admit(lead, review_id, person, **duties)


def signed_in(email):
    client = Client()
    client.call("account/sign_in", email=email, password=PASSWORD)
    return client
