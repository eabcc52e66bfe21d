"""Starts the built server for the scripts beside this file, and calls it."""
import contextlib
import json
import os
import subprocess
import time
import urllib.error
import urllib.request

ADMIN_TOKEN = "the-admin-token-for-scripts"


class Client:
    def __init__(self, port):
        self.url = f"http://127.0.0.1:{port}"

    def send(self, method, path, body=None):
        """Returns the status and the JSON of the reply."""
        request = urllib.request.Request(
            self.url + path,
            method=method,
            data=None if body is None else json.dumps(body).encode(),
            headers={"authorization": f"Bearer {ADMIN_TOKEN}", "content-type": "application/json"},
        )
        try:
            with urllib.request.urlopen(request, timeout=60) as reply:
                return reply.status, json.load(reply)
        except urllib.error.HTTPError as refusal:
            return refusal.code, json.load(refusal)

    def call(self, method, path, body=None):
        status, reply = self.send(method, path, body)
        assert status in (200, 201), (method, path, body, status, reply)
        return reply

    def all_pages(self, path):
        page = self.call("GET", path)
        items = page["items"]
        while page.get("next"):
            page = self.call("GET", f"{path}{'&' if '?' in path else '?'}after={page['next']}")
            items += page["items"]
        return items


@contextlib.contextmanager
def server(copy=0):
    """Runs a copy of the server on the script's database, and gives a client for it."""
    port = int(os.environ["PORT"]) + copy
    settings = {**os.environ, "PORT": str(port), "ADMIN_TOKEN": ADMIN_TOKEN}
    process = subprocess.Popen([os.environ["PROGRAM"]], env=settings)
    try:
        client = Client(port)
        deadline = time.monotonic() + 60
        while True:
            try:
                client.call("GET", "/sites")
                break
            except OSError:
                assert process.poll() is None and time.monotonic() < deadline, "it didn't start"
                time.sleep(0.05)
        yield client
    finally:
        process.terminate()
        process.wait()
