"""Enters 300 finds for each of 16 teams, over 60 items, and reads them back. A judge then measures
one of them over and over, the host copies the list, and their account tries to fill the server."""
import json
import sys
import time

import server

MASCOTS = """fox frog whale octopus bee ladybug peacock flamingo owl unicorn turtle butterfly
    hedgehog dolphin caterpillar rabbit""".split()
RULINGS = int(sys.argv[2])


def fill(host, hunt_id):
    for number in range(60):
        host.call("items/add", hunt_id=hunt_id, details={"name": f"Item {number}"})
    refusal = host.call("items/add", status=400, hunt_id=hunt_id, details={"name": "One more"})
    assert "up to 60 items" in refusal["message"]

    timing = host.call("hunts/overview", hunt_id=hunt_id)["timing"]
    host.call("stages/open", hunt_id=hunt_id, seen=timing)
    items = host.call("items/list", hunt_id=hunt_id)
    host_id = host.call("roster/list", hunt_id=hunt_id)["my_id"]

    # The host plays for each team in turn, so that one account is enough.
    for mascot in MASCOTS:
        team_id = host.call("teams/create", hunt_id=hunt_id, team={"name": mascot, "mascot": mascot})
        host.call("teams/assign_after_asking", hunt_id=hunt_id, person_id=host_id, team_id=team_id)
        enter_every_find(host, hunt_id, items)


def enter_every_find(player, hunt_id, items):
    def enter(item, figure, status=200):
        return player.call(
            "finds/enter", status, hunt_id=hunt_id, item=item, description="x" * 140, figure=figure)

    for item in items:
        for figure in range(5):
            find = enter(item, figure)
            if figure < 2:
                player.call("finds/withdraw", hunt_id=hunt_id, seen=find)

    player.call("finds/withdraw", hunt_id=hunt_id, seen=find)
    assert "300 claims" in enter(items[-1], 9, status=400)["message"]


def timed(client, export, **arguments):
    start = time.monotonic()
    result = client.call(export, **arguments)
    print(f"{export}: {(time.monotonic() - start) * 1000:.0f} ms")
    return result


def read_back(host, hunt_id, waiting, challengers):
    """Returns the size of the claims, the desk and the board together."""
    finds, desk, board, overview = (
        timed(host, export, hunt_id=hunt_id)
        for export in ["finds/list", "judging/desk", "board/show", "hunts/overview"])

    assert len(finds) == 16 * 300
    assert len(desk["waiting"]) == waiting
    assert sum(len(item["challengers"]) for item in board["items"]) == challengers
    assert overview["to_judge"] == 0
    return len(json.dumps([finds, desk, board]))


def add_judge(host, hunt_id, log):
    judge = server.new_account("Jo", log)
    judge.call("invitations/accept", code=host.call("hunts/overview", hunt_id=hunt_id)["code"])
    judge_id = judge.call("roster/list", hunt_id=hunt_id)["my_id"]
    host.call("roster/set_judge", hunt_id=hunt_id, person_id=judge_id, is_judge=True)
    return judge


def make_a_long_history(judge, hunt_id):
    item_id = judge.call("items/list", hunt_id=hunt_id)[0]["id"]
    seen = judge.call("board/ladder", hunt_id=hunt_id, item_id=item_id)["in_play"][0]["state"]
    for count in range(1, RULINGS + 1):
        judge.call("judging/measure", hunt_id=hunt_id, seen=seen, figure=-count, reason="x" * 200)
        headline = judge.call("news/latest", hunt_id=hunt_id)[0]
        seen |= {"status": "accepted", "ruled_at": headline["at"], "ruling_number": count}

    history = timed(judge, "history/show", hunt_id=hunt_id, item_id=item_id, number=seen["number"])
    assert [ruling["number"] for ruling in history["rulings"]] == list(range(1, RULINGS + 1))


def copy_the_list(host, hunt_id):
    copy_id = timed(host, "hunts/create", name="A copy", source_id=hunt_id)
    old, new = (host.call("items/list", hunt_id=id) for id in [hunt_id, copy_id])
    assert [item["details"] for item in new] == [item["details"] for item in old]
    assert [hunt["item_count"] for hunt in timed(host, "hunts/mine")] == [60, 60]
    assert host.call("finds/list", hunt_id=copy_id) == []
    timed(host, "hunts/delete", hunt_id=copy_id)


def try_to_fill_the_server(host):
    # This sends no idempotency keys, since the server limits those by itself. It allows for two
    # days' worth of additions, in case midnight passes.
    for _ in range(2 * 10_000):
        host.connection.request("POST", "/_calls/hunts/create", '{"name": "Another"}', {
            "Content-Type": "application/json",
            "Cookie": host.cookie,
        })
        reply = host.connection.getresponse()
        body = reply.read()
        if reply.status != 200:
            assert reply.status == 400 and b"in a day" in body, (reply.status, body)
            return
    sys.exit("One account could add hunts without end.")


def main():
    with server.running(sys.argv[1]) as log:
        host = server.Client()
        host.call("account/sign_in", email=server.EMAIL, password=server.PASSWORD)
        hunt_id = host.call("hunts/create", name="The largest hunt")
        judge = add_judge(host, hunt_id, log)
        fill(host, hunt_id)
        waiting = 16 * (60 * 3 - 1)
        size = read_back(host, hunt_id, waiting, challengers=waiting)
        make_a_long_history(judge, hunt_id)

        # The holder's team has two more finds waiting for that item, which mark nothing.
        new_size = read_back(host, hunt_id, waiting - 1, challengers=waiting - 3)
        assert new_size < size * 1.01, "A history made the other replies grow."
        copy_the_list(host, hunt_id)
        try_to_fill_the_server(host)


main()
