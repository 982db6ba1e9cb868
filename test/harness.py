"""A mail relay on the loopback address, and owners who answer what it delivers."""
import datetime
import email
import email.policy
import itertools
import json
import os
import socketserver
import subprocess
import threading
import time

PROGRAM = os.environ["PROGRAM"]
received = []  # (address, raw message)
numbers = itertools.count()


class Session(socketserver.StreamRequestHandler):
    """Refuses addresses at gone.test, puts off those at full.test, and accepts the rest."""

    def handle(self):
        places = self.server.places
        if not places.acquire(blocking=False):
            self.wfile.write(b"421 4.7.0 too many connections\r\n")
            return
        try:
            self.converse()
        finally:
            places.release()

    def converse(self):
        self.wfile.write(b"220 relay\r\n")
        for line in self.rfile:
            reply = b"250 ok"
            if line.startswith(b"RCPT"):
                address = line.decode().split("<")[1].split(">")[0]
                if address.endswith("@gone.test"):
                    reply = b"550 5.1.1 no such user"
                if address.endswith("@full.test"):
                    reply = b"452 4.2.2 mailbox full"
            elif line.startswith(b"DATA"):
                self.wfile.write(b"354 go on\r\n")
                lines = itertools.takewhile(lambda each: each != b".\r\n", self.rfile)
                received.append((address, b"".join(lines)))
            elif line.startswith(b"QUIT"):
                return
            self.wfile.write(reply + b"\r\n")


class Relay(socketserver.ThreadingTCPServer):
    daemon_threads = True
    request_queue_size = 64


def start_relay(connections=1000):
    relay = Relay(("127.0.0.1", 0), Session)
    relay.places = threading.Semaphore(connections)
    threading.Thread(target=relay.serve_forever, daemon=True).start()
    os.environ["SMTP"] = f"127.0.0.1:{relay.server_address[1]}"
    os.environ.pop("SMTP_LOGIN", None)


def quorum(*arguments):
    started = time.monotonic()
    ran = subprocess.run([PROGRAM, *arguments], stdout=subprocess.PIPE, text=True, check=True)
    print(f"{arguments[0]}: {time.monotonic() - started:.2f} s")
    return ran.stdout


def after(seconds):
    now = datetime.datetime.now(datetime.timezone.utc)
    return (now + datetime.timedelta(seconds=seconds)).isoformat()


def open_vote(rows, motions, closes, reminders):
    with open("roll.csv", "w", encoding="utf-8") as file:
        file.write("\n".join(["home,weight,owner,name,email", *rows]))
    with open("plan.json", "w") as file:
        motions = [{"id": id, "text": f"Approve the {id}.", "quorum": q} for id, q in motions]
        plan = {"title": "Vote", "from": "vote@elm.test", "closes": closes, "motions": motions}
        json.dump({**plan, "reminders": reminders}, file)
    quorum("open", "vote", "--plan", "plan.json", "--roll", "roll.csv")


def subject_of(raw):
    return email.message_from_bytes(raw, policy=email.policy.default)["subject"]


def reply(address, letter, text):
    name = next(numbers)
    with open(f"vote/inbox/tmp/{name}", "w", encoding="utf-8") as file:
        file.write(f"From: {address}\nSubject: Re: {subject_of(letter)}\n\n{text}\n")
    os.rename(f"vote/inbox/tmp/{name}", f"vote/inbox/new/{name}")
