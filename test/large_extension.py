#!/usr/bin/env python3
"""Extends a large association's vote, with all of its replies unread at the closing time."""
import json
import os
import shutil
import sys
import time

sys.dont_write_bytecode = True
from harness import after, open_vote, quorum, received, reply, start_relay, subject_of

homes = int(os.environ.get("HOMES", 4000))
motions = [f"m{number}" for number in range(10)]
start_relay()
opened = time.time()
open_vote(
    [f"{n} Elm,1,o{n},Owner {n},o{n}@x.test" for n in range(homes)],
    [(motion, "2/3" if motion == "m9" else "50%") for motion in motions],
    after(10),
    {"total": 0, "per_owner": 0, "rounds": []},
)
with open("more.json", "w") as file:
    json.dump({"closes": after(3600)}, file)
quorum("extend", "vote", "--plan", "more.json")

# There's no time to send the ballots first, so the codes come from the journal, and the replies
# are stamped as having arrived in time.
with open("vote/journal") as file:
    codes = json.loads(file.readline().split(" ", 2)[2])["codes"]
for n in range(homes // 2):
    text = "\n".join(f"{motion}: yes" for motion in motions)
    reply(f"o{n}@x.test", f"Subject: [vote-{codes[n]}]\n\n".encode(), text)
for entry in os.scandir("vote/inbox/new"):
    os.utime(entry.path, (opened + 1, opened + 1))

time.sleep(max(opened + 14 - time.time(), 0))
assert quorum("status", "vote").count("closed at") == 9

# In a copy of the vote, it's `results` that decides the extension.
shutil.copytree("vote", "copy")
so_far = quorum("results", "copy")
assert so_far.count(" PASSED ") == 9 and so_far.count(" Elm (weight 1)") == homes
assert so_far.count("m9") == so_far.count("m9: (sealed)") + 1 == homes // 2 + 1
shutil.rmtree("copy/inbox")
assert quorum("results", "copy") == so_far and not received

printed = quorum("record", "vote", f"o{homes - 1}", "m9: no", "m2: no", "m1: no")
assert printed.endswith("Not counted, as voting has closed on: m1, m2.\n"), printed

status = quorum("run", "vote", "--once")
assert status.count(f"{homes // 2} of {homes}") == 9 and f"{homes // 2 + 1} of {homes}" in status
assert sum("voting extended" in subject_of(raw) for _, raw in received) == homes
assert not os.listdir("vote/inbox/new")
