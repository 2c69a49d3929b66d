"""Runs the built server for a script, and opens a store on it."""
import contextlib
import datetime
import json
import os
import secrets
import subprocess
import time
import urllib.error
import urllib.request

DAYS = ["monday", "tuesday", "wednesday", "thursday", "friday", "saturday", "sunday"]
THIS_HOUR = datetime.datetime.now(datetime.timezone.utc).replace(minute=0, second=0, microsecond=0)


def hours_ago(n):
    return THIS_HOUR - datetime.timedelta(hours=n)


class Client:
    def __init__(self, token):
        self.token = token

    def call(self, method, path, body=None):
        data = None if body is None else json.dumps(body, default=lambda t: t.isoformat()).encode()
        headers = {"Authorization": f"Bearer {self.token}", "Content-Type": "application/json"}
        request = urllib.request.Request(os.environ["URL"] + path, data, headers, method=method)
        try:
            with urllib.request.urlopen(request, timeout=120) as reply:
                return json.loads(reply.read() or "null")
        except urllib.error.HTTPError as refusal:
            raise AssertionError(f"{method} {path}: {refusal.code} {refusal.read()}") from None

    def timed(self, method, path, body=None):
        start = time.monotonic()
        reply = self.call(method, path, body)
        print(f"{method} {path}: {time.monotonic() - start:.2f} s", flush=True)
        return reply


def wait_until_up(server):
    for _ in range(600):
        assert server.poll() is None, "the server stopped"
        with contextlib.suppress(urllib.error.URLError):
            return urllib.request.urlopen(os.environ["URL"] + "/healthz", timeout=5).close()
        time.sleep(0.1)
    raise AssertionError("the server didn't start")


@contextlib.contextmanager
def store(opens, closes):
    """Gives the manager of a new store, which keeps these hours every day, in UTC."""
    admin = Client(secrets.token_hex(16))
    server = subprocess.Popen([os.environ["PROGRAM"]], env={**os.environ, "ADMIN_TOKEN": admin.token})
    try:
        wait_until_up(server)
        week = [{"days": DAYS, "opens": opens, "closes": closes}]
        added = admin.call("POST", "/stores", {"name": "Test", "time_zone": "UTC", "week": week})
        yield Client(admin.call("POST", f"/stores/{added['id']}/managers", {"name": "Mo"})["token"])
    finally:
        server.terminate()
        server.wait()
