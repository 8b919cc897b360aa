"""What the scripts share, to start the built server and call it. This file isn't a test itself."""
import contextlib
import http.client
import json
import os
import subprocess
import time
import uuid

PASSWORD = "fair winds and following seas"
PORT = int(os.environ["PORT"])
URL = os.environ["URL"].rstrip("/")


class Client:
    def __init__(self):
        self.cookie = ""

    def call(self, export, **arguments):
        headers = {
            "Content-Type": "application/json",
            "Cookie": self.cookie,
            "Idempotency-Key": str(uuid.uuid4()),
            "Origin": URL,
        }
        connection = http.client.HTTPConnection("127.0.0.1", PORT, timeout=60)
        connection.request("POST", f"/_calls/{export}", json.dumps(arguments), headers)
        reply = connection.getresponse()
        body = reply.read()
        connection.close()
        assert reply.status < 300, f"{export}: {reply.status} {body}"
        self.cookie = reply.getheader("Set-Cookie", self.cookie).split(";")[0]
        return json.loads(body) if body else None


def signed_in(email):
    client = Client()
    client.call("account/sign_in", email=email, password=PASSWORD)
    return client


def eventually(attempt):
    """Retries while the server starts, mail is sent or a page loads."""
    deadline = time.monotonic() + 60
    while True:
        try:
            return attempt()
        except (AssertionError, ConnectionError):
            if time.monotonic() > deadline:
                raise
            time.sleep(0.2)


@contextlib.contextmanager
def running_server(**settings):
    """Gives the admin's client. The server's output goes to server.log."""
    settings |= {"ADMIN_EMAIL": "admin@example.com", "ADMIN_PASSWORD": PASSWORD}
    with open("server.log", "w") as log:
        server = subprocess.Popen(os.environ["PROGRAM"], env=os.environ | settings, stdout=log, stderr=log)
    try:
        yield eventually(lambda: signed_in("admin@example.com"))
    finally:
        server.terminate()
        server.wait()


def start_voyage(officer):
    details = {"title": "Full ship", "ship": "Halcyon", "port_name": "Cork", "arrives": "2027-03-04"}
    return officer.call("voyages/create", details=details)
