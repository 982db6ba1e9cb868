#!/usr/bin/env python3
"""Sends a large association's ballots through relays that take only a few connections."""
import os
import shutil
import subprocess
import sys

sys.dont_write_bytecode = True
from harness import PROGRAM, after, open_vote, quorum, received, start_relay

for connections, homes in [(1, 200), (7, 200), (3, int(os.environ.get("HOMES", 4000)))]:
    open_vote(
        [f"{n} Elm,1,o{n},Owner {n},o{n}@x.test spare{n}@x.test" for n in range(homes)],
        [("roof", "2/3")],
        after(3600),
        {"total": 0, "per_owner": 0, "rounds": []},
    )

    start_relay(connections=0)
    assert subprocess.run([PROGRAM, "run", "vote", "--once"], timeout=20).returncode == 3

    start_relay(connections)
    assert "isn't reaching" not in quorum("run", "vote", "--once")
    assert sorted(to for to, _ in received) == sorted(f"o{n}@x.test" for n in range(homes))
    received.clear()
    shutil.rmtree("vote")
