"""Runs the built server for a script, and calls it as the page would."""
import contextlib
import http.client
import json
import os
import re
import subprocess
import time
import uuid

PASSWORD = "a-long-test-password"


class Client:
    def __init__(self):
        self.cookie = ""

    def call(self, export, **arguments):
        body = self.send("POST", f"/_calls/{export}", json.dumps(arguments))
        return json.loads(body) if body else None

    def send(self, method, path, sent=None):
        connection = http.client.HTTPConnection("127.0.0.1", int(os.environ["PORT"]), timeout=30)
        headers = {
            "content-type": "application/json",
            "cookie": self.cookie,
            "idempotency-key": str(uuid.uuid4()),
            "origin": os.environ["URL"],
        }
        connection.request(method, path, sent, headers)
        reply = connection.getresponse()
        body = reply.read()
        connection.close()
        assert reply.status in (200, 204), (path, reply.status, body)
        self.cookie = reply.getheader("set-cookie", self.cookie).split(";")[0]
        return body


def eventually(attempt):
    for _ in range(300):
        try:
            return attempt()
        except (ConnectionError, IndexError):
            time.sleep(0.1)
    raise TimeoutError(attempt)


def signed_in(email):
    client = Client()
    client.call("account/sign_in", email=email, password=PASSWORD)
    return client


def invited(planner, number, distributor_id):
    email = f"buyer{number}@example.com"
    planner.call("people/invite", name="Buyer", email=email, role="buyer", distributor_id=distributor_id)
    code = eventually(lambda: re.findall(r"/reset#([\w.~-]+)", open("server.log").read())[number])
    Client().call("reset/set_password", code=code, password=PASSWORD)
    return signed_in(email)


@contextlib.contextmanager
def running(data="data"):
    """Serves from this folder, and gives the admin's client."""
    settings = dict(os.environ, ADMIN_EMAIL="admin@example.com", ADMIN_PASSWORD=PASSWORD, SMTP="log", DATA=data)
    with open("server.log", "w") as log:
        server = subprocess.Popen([os.environ["PROGRAM"]], env=settings, stdout=log, stderr=log)
        try:
            yield eventually(lambda: signed_in("admin@example.com"))
        finally:
            server.terminate()
            server.wait()
