#!/usr/bin/env python3
"""Runs a half-minute vote to its close, with a real clock, real files and real SMTP."""
import subprocess
import sys
import time

sys.dont_write_bytecode = True
from harness import PROGRAM, after, open_vote, quorum, received, reply, start_relay, subject_of


def letter_to(address, heading):
    for _ in range(300):
        for recipient, raw in list(received):
            if recipient == address and heading in subject_of(raw):
                return raw
        time.sleep(0.1)
    sys.exit(f"{address} got no {heading}")


start_relay()
open_vote(
    [
        "1 Elm,2,ann,Ann Lee,ann@x.test",
        "1 Elm,2,bo,Bo Lee,bo@x.test",
        "2 Elm,3,cy,Cy Núñez,cy@gone.test cy@x.test",
        "3 Elm,4,di,Di Ross,di@x.test",
        "4 Elm,5,ed,Ed Wu,ed@full.test",
        "5 Elm,6,flo,Flo Gray,",
    ],
    [("budget", "25%"), ("roof", "3/5")],
    after(30),
    {"total": 3, "per_owner": 1, "rounds": [after(15)]},
)

running = subprocess.Popen([PROGRAM, "run", "vote"], stdout=subprocess.PIPE, text=True)
try:
    reply("ann@x.test", letter_to("ann@x.test", "ballot"), "roof: yes")
    reply("bo@x.test", letter_to("bo@x.test", "ballot"), "roof: no")
    reply("cy@x.test", letter_to("cy@x.test", "ballot"), "proxy: Di Ross")
    quorum("record", "vote", "flo", "budget: no", "roof: yes")
    reply("bo@x.test", letter_to("bo@x.test", "question"), "roof: yes")
    reply("di@x.test", letter_to("di@x.test", "reminder"), "roof: no")
    summary = running.communicate(timeout=90)[0]
finally:
    running.kill()

assert running.returncode == 0
rows = [" ".join(line.split()) for line in summary.splitlines()]
assert "budget FAILED 6 5 0 6 0 0 14" in rows, summary
assert "roof PASSED 15 12 8 7 0 0 5" in rows, summary
assert sum("reminder" in subject_of(raw) for _, raw in received) == 1

results = quorum("results", "vote")
assert results == open("vote/results.txt", encoding="utf-8").read()
assert "Cy Núñez (cy): no, by proxy cy > di" in results, results
assert "ballot sent to cy@x.test" in results and "couldn't be sent to ed@full.test" in results
