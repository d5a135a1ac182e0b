"""Runs the built server, and calls it as the page would."""
import contextlib
import http.client
import json
import os
import re
import socket
import subprocess
import sys
import tempfile
import time
import uuid

PORT = int(os.environ["PORT"])
EMAIL, PASSWORD = "host@example.com", "a-long-enough-password"


class Client:
    def __init__(self):
        self.connection = http.client.HTTPConnection("127.0.0.1", PORT, timeout=60)
        self.cookie = ""

    def call(self, export, status=200, **arguments):
        self.connection.request("POST", "/_calls/" + export, json.dumps(arguments), {
            "Content-Type": "application/json",
            "Idempotency-Key": uuid.uuid4().hex,
            "Cookie": self.cookie,
        })
        reply = self.connection.getresponse()
        body = reply.read()
        assert reply.status == status, (export, reply.status, body[:300])
        self.cookie = reply.getheader("Set-Cookie", self.cookie).split(";")[0]
        return json.loads(body)


def new_account(name, log):
    client, already_logged = Client(), os.path.getsize(log)
    account = {"name": name, "email": f"{uuid.uuid4().hex}@example.com", "password": PASSWORD}
    client.call("account/join", **account)
    client.call("account/join", code=mailed_code(log, already_logged), **account)
    return client


def mailed_code(log, start):
    for _ in range(300):
        with open(log) as lines:
            lines.seek(start)
            if found := re.search(r"mail: +(\w{4}-\w{4}-\w{4})", lines.read()):
                return found[1]
        time.sleep(0.1)
    sys.exit("No code was mailed.")


def wait_until_listening():
    for _ in range(300):
        try:
            return socket.create_connection(("127.0.0.1", PORT)).close()
        except ConnectionRefusedError:
            time.sleep(0.1)
    sys.exit("The server didn't start.")


@contextlib.contextmanager
def running(program):
    """Gives the path of the server's log. EMAIL is its admin's."""
    with tempfile.TemporaryDirectory() as data, tempfile.NamedTemporaryFile() as log:
        settings = {"DATA": data, "ADMIN_EMAIL": EMAIL, "ADMIN_PASSWORD": PASSWORD, "SMTP": "log"}
        server = subprocess.Popen(program, env=os.environ | settings, stderr=log)
        try:
            wait_until_listening()
            yield log.name
        finally:
            server.kill()
            server.wait()
