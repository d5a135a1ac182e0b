"""Enters 300 finds for each of 16 teams, over 60 items, and reads them back. The same account then
tries to fill the server."""
import http.client
import json
import os
import socket
import subprocess
import sys
import tempfile
import time
import uuid

MASCOTS = """fox frog whale octopus bee ladybug peacock flamingo owl unicorn turtle butterfly
    hedgehog dolphin caterpillar rabbit""".split()
EMAIL, PASSWORD = "host@example.com", "a-long-enough-password"


class Client:
    def __init__(self, port):
        self.connection = http.client.HTTPConnection("127.0.0.1", port, timeout=60)
        self.cookie = ""

    def call(self, export, status=200, **arguments):
        self.connection.request("POST", "/_calls/" + export, json.dumps(arguments), {
            "Content-Type": "application/json",
            "Idempotency-Key": uuid.uuid4().hex,
            "Cookie": self.cookie,
        })
        reply = self.connection.getresponse()
        body = reply.read()
        assert reply.status == status, (export, reply.status, body[:300])
        self.cookie = reply.getheader("Set-Cookie", self.cookie).split(";")[0]
        return json.loads(body)


def fill(host, hunt_id):
    for number in range(60):
        host.call("items/add", hunt_id=hunt_id, details={"name": f"Item {number}"})
    refusal = host.call("items/add", status=400, hunt_id=hunt_id, details={"name": "One more"})
    assert "up to 60 items" in refusal["message"]

    timing = host.call("hunts/overview", hunt_id=hunt_id)["timing"]
    host.call("stages/open", hunt_id=hunt_id, seen=timing)
    items = host.call("items/list", hunt_id=hunt_id)
    host_id = host.call("roster/list", hunt_id=hunt_id)["my_id"]

    # The host plays for each team in turn, so that one account is enough.
    for mascot in MASCOTS:
        team_id = host.call("teams/create", hunt_id=hunt_id, team={"name": mascot, "mascot": mascot})
        host.call("teams/assign", hunt_id=hunt_id, person_id=host_id, team_id=team_id)
        enter_every_find(host, hunt_id, items)


def enter_every_find(player, hunt_id, items):
    def enter(item, figure, status=200):
        return player.call(
            "finds/enter", status, hunt_id=hunt_id, item=item, description="x" * 140, figure=figure)

    for item in items:
        for figure in range(5):
            find = enter(item, figure)
            if figure < 2:
                player.call("finds/withdraw", hunt_id=hunt_id, seen=find)

    player.call("finds/withdraw", hunt_id=hunt_id, seen=find)
    assert "300 claims" in enter(items[-1], 9, status=400)["message"]


def read_back(host, hunt_id):
    def timed(export):
        start = time.monotonic()
        result = host.call(export, hunt_id=hunt_id)
        print(f"{export}: {(time.monotonic() - start) * 1000:.0f} ms")
        return result

    waiting = 16 * (60 * 3 - 1)
    assert len(timed("finds/list")) == 16 * 300
    assert len(timed("judging/desk")["waiting"]) == waiting
    assert sum(len(item["challengers"]) for item in timed("board/show")["items"]) == waiting
    assert timed("hunts/overview")["to_judge"] == 0


def try_to_fill_the_server(host):
    # This sends no idempotency keys, since the server limits those by itself. It allows for two
    # days' worth of additions, in case midnight passes.
    for _ in range(2 * 10_000):
        host.connection.request("POST", "/_calls/hunts/create", '{"name": "Another"}', {
            "Content-Type": "application/json",
            "Cookie": host.cookie,
        })
        reply = host.connection.getresponse()
        body = reply.read()
        if reply.status != 200:
            assert reply.status == 400 and b"in a day" in body, (reply.status, body)
            return
    sys.exit("One account could add hunts without end.")


def wait_until_listening(port):
    for _ in range(300):
        try:
            return socket.create_connection(("127.0.0.1", port)).close()
        except ConnectionRefusedError:
            time.sleep(0.1)
    sys.exit("The server didn't start.")


def main():
    port = int(os.environ["PORT"])
    with tempfile.TemporaryDirectory() as data:
        settings = {"DATA": data, "ADMIN_EMAIL": EMAIL, "ADMIN_PASSWORD": PASSWORD}
        server = subprocess.Popen(sys.argv[1], env=os.environ | settings, stderr=subprocess.DEVNULL)
        try:
            wait_until_listening(port)
            host = Client(port)
            host.call("account/sign_in", email=EMAIL, password=PASSWORD)
            hunt_id = host.call("hunts/create", name="The largest hunt")
            fill(host, hunt_id)
            read_back(host, hunt_id)
            try_to_fill_the_server(host)
        finally:
            server.kill()
            server.wait()


main()
