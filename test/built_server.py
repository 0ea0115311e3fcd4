"""Starts the built server for a script, and calls it as the page would."""
import contextlib
import http.cookiejar
import json
import os
import pathlib
import subprocess
import tarfile
import time
import urllib.request

URL = os.environ["URL"].rstrip("/")
PASSWORD = "a-password"  # Everyone has this one, in the archives in data/ too.


class Person:
    def __init__(self):
        cookies = urllib.request.HTTPCookieProcessor(http.cookiejar.CookieJar())
        self.browser = urllib.request.build_opener(urllib.request.ProxyHandler({}), cookies)

    def call(self, export, **arguments):
        headers = {"content-type": "application/json", "origin": URL}
        request = urllib.request.Request(f"{URL}/_calls/{export}", json.dumps(arguments).encode(), headers)
        try:
            return json.loads(self.browser.open(request, timeout=30).read() or "null")
        except urllib.error.HTTPError as refusal:
            raise AssertionError(f"{export}: {refusal.read().decode()}") from None


def signed_in(login):
    person = Person()
    person.call("account/sign_in", email=f"{login}@example.com", password=PASSWORD)
    return person


def unpack(archive):
    """Gives the server the data that an earlier release saved."""
    with tarfile.open(pathlib.Path(__file__).parent / "data" / archive) as saved:
        saved.extractall()


def wait_for(find):
    for _ in range(1500):
        if found := find():
            return found
        time.sleep(0.02)
    raise TimeoutError


def is_up():
    try:
        return Person().browser.open(f"{URL}/healthz", timeout=5)
    except OSError:
        return None


@contextlib.contextmanager
def serving(**settings):
    settings = os.environ | {"SMTP": "log"} | settings
    with open("server.log", "w") as output:
        server = subprocess.Popen([os.environ["PROGRAM"]], env=settings, stdout=output, stderr=output)
    try:
        wait_for(is_up)
        yield
    finally:
        server.terminate()
        server.wait()
