"""Runs the built server for the scripts beside this file, and calls its exports."""
import contextlib
import json
import os
import subprocess
import tempfile
import time
import urllib.error
import urllib.request

URL = os.environ["URL"].rstrip("/")
LOGIN = {"email": "officer@example.com", "password": "a-long-password"}
DAY = "2020-01-01"
LONGEST_TERMS = {
    "title": "Hay",
    "lessee": "Ranch",
    "wording": "word " * 10_000,
    "threshold": {"comparison": "more_than", "share": "1/2"},
}
browser = urllib.request.build_opener(
    urllib.request.ProxyHandler({}), urllib.request.HTTPCookieProcessor()
)


def call(export, **arguments):
    body = json.dumps(arguments).encode()
    headers = {"content-type": "application/json", "origin": URL}
    try:
        reply = browser.open(urllib.request.Request(f"{URL}/_calls/{export}", body, headers), timeout=60)
    except urllib.error.HTTPError as refusal:
        raise SystemExit(f"{export}: {refusal.code} {refusal.read().decode()}")
    return json.loads(reply.read() or "null")


def wait_for_server():
    for _ in range(600):
        try:
            return browser.open(f"{URL}/healthz")
        except OSError:
            time.sleep(0.1)
    raise SystemExit("The server didn't start.")


@contextlib.contextmanager
def running():
    """Starts the server on an empty data folder, and signs in as its first officer."""
    with tempfile.TemporaryDirectory() as folder:
        settings = {"DATA": f"{folder}/data", "ADMIN_EMAIL": LOGIN["email"], "ADMIN_PASSWORD": LOGIN["password"]}
        server = subprocess.Popen([os.environ["PROGRAM"]], env=os.environ | settings)
        try:
            wait_for_server()
            call("account/sign_in", **LOGIN)
            yield
        finally:
            server.terminate()
            server.wait()
