#!/usr/bin/env python3
"""Sends ballots to a large association, half of which then answers with one chain of proxies."""
import os
import sys

sys.dont_write_bytecode = True
from harness import after, open_vote, quorum, received, reply, start_relay

homes = int(os.environ.get("HOMES", 4000))
motions = [f"m{number}" for number in range(10)]
start_relay()
open_vote(
    [f"{n} Elm,1,o{n},Owner {n},o{n}@x.test" for n in range(homes)],
    [(motion, "2/3") for motion in motions],
    after(3600),
    {"total": 0, "per_owner": 0, "rounds": []},
)

quorum("run", "vote", "--once")
ballots = dict(received)
assert len(received) == len(ballots) == homes

for n in range(homes // 2):
    text = f"proxy: Owner {n - 1}" if n else "\n".join(f"{motion}: yes" for motion in motions)
    reply(f"o{n}@x.test", ballots[f"o{n}@x.test"], text)

quorum("run", "vote", "--once")
assert len(received) == homes + homes // 2
assert quorum("status", "vote").count(f"{homes // 2} of {homes}") == len(motions)
