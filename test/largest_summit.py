#!/usr/bin/env python3
"""Plays the largest summit on the built server: 8 delegates, 40 longest meanings and 5 rounds."""
import json
import os
import re
import subprocess
import time
import urllib.request
import uuid
from concurrent.futures import ThreadPoolExecutor
from pathlib import Path

LOG = Path("server.log")


def wait_for_log(pattern, start=0):
    for _ in range(600):
        if found := re.search(pattern, LOG.read_text()[start:], re.MULTILINE):
            return found
        time.sleep(0.1)
    raise AssertionError(f"the log never had {pattern}:\n{LOG.read_text()}")


class Player:
    def __init__(self, name):
        self.cookie = ""
        details = {"name": name, "email": f"{name}@example.com", "password": "a-password"}
        start = len(LOG.read_text())
        self.call("account/join", **details)
        mailed_code = wait_for_log(r"mail: +(\w+-\w+-\w+)\n", start)[1]
        self.call("account/join", code=mailed_code, **details)

    def call(self, export, **arguments):
        request = urllib.request.Request(
            f"{os.environ['URL']}/_calls/{export}",
            json.dumps(arguments).encode(),
            {
                "Content-Type": "application/json",
                "Cookie": self.cookie,
                "Idempotency-Key": str(uuid.uuid4()),
                "Origin": os.environ["URL"],
            },
        )
        with urllib.request.urlopen(request, timeout=60) as reply:
            self.cookie = reply.headers.get("Set-Cookie", self.cookie).split(";")[0]
            return json.loads(reply.read() or "null")


def play(players, is_high_stakes):
    host = players[0]
    meanings = "\n".join(str(i).ljust(60, "é") for i in range(40))
    terms = {"title": "Talks", "meanings": meanings, "rounds": 5, "is_high_stakes": is_high_stakes}
    code = host.call("summits/convene", typed=terms)
    for player in players:
        player.call("lobby/take_seat", code=code)

    room = host.call("chamber/visit", code=code)["inside"]
    lineup = {"terms": room["terms"], "delegate_ids": [seat["id"] for seat in room["seats"]]}
    host.call("lobby/begin", code=code, seen=lineup)

    # Every answer is a new invention. Everyone challenges the host's, and accepts the others.
    for number in range(40):
        speaker = players[number % 8]
        turn = {"code": code, "turn_number": number}
        speaker.call("floor/translate", answer=f"invention {number}", **turn)
        response = "challenge" if speaker is host else "accept"
        listeners = [player for player in players if player is not speaker]
        with ThreadPoolExecutor(7) as pool:
            list(pool.map(lambda it: it.call("floor/respond", response=response, **turn), listeners))

    room = host.call("chamber/visit", code=code)["inside"]
    assert [seat["reputation"] for seat in room["seats"]] == [-25] + [15] * 7
    accepted = [it for it in room["rulings"] if it["verdict"] == "accepted"]
    for player in players:
        screen = player.call("chamber/visit", code=code)["inside"]
        known = {note["word"]: note["taught"] for note in screen["your_notes"]}
        known.update({it["turn"]["word"]: it["answer"] for it in accepted})
        assert [(it["word"], it["meaning"]) for it in screen["known_words"]] == sorted(known.items())

    standings = room["results"]["standings"]
    if not is_high_stakes:
        assert [it["place"] for it in standings] == [1] * 7 + [8]
        return

    # Each word pays the last speaker whose answer for it was accepted.
    payees = list({it["turn"]["word"]: it["turn"]["speaker_id"] for it in accepted}.values())
    totals = {it["id"]: it["reputation"] + 2 * payees.count(it["id"]) for it in room["seats"]}
    assert {it["id"]: it["total"] for it in standings} == totals
    for player, seat in zip(players, room["seats"]):
        listing = next(it for it in player.call("summits/mine") if it["code"] == code)
        assert (listing["progress"] == "won") == (totals[seat["id"]] == max(totals.values()))


with LOG.open("w") as log:
    settings = {**os.environ, "SMTP": "log"}
    server = subprocess.Popen([os.environ["PROGRAM"]], env=settings, stdout=log, stderr=log)
    try:
        wait_for_log(r"^ready ")
        delegates = [Player(f"delegate{i}") for i in range(8)]
        play(delegates, is_high_stakes=False)
        play(delegates, is_high_stakes=True)
    finally:
        server.terminate()
        server.wait()
