#!/usr/bin/env python3
"""Plays a large night through the built program, against a real SMTP server on this machine."""
import email
import email.policy
import json
import os
import socketserver
import subprocess
import threading
import time
from datetime import datetime, timedelta, timezone

GUESTS, ROLES, ESSENTIAL, STEPS = 60, 50, 10, 100
mailboxes = {}


class Relay(socketserver.StreamRequestHandler):
    def say(self, line):
        self.wfile.write(line.encode() + b"\r\n")

    def handle(self):
        self.say("220 ready")
        for line in self.rfile:
            if line.startswith(b"QUIT"):
                return
            if line.startswith(b"RCPT") and b"<g2@" in line:
                self.say("550 5.1.1 no such user")
                continue
            if line.startswith(b"DATA"):
                self.say("354 go on")
                raw = b"".join(iter(self.rfile.readline, b".\r\n"))
                letter = email.message_from_bytes(raw, policy=email.policy.default)
                mailboxes.setdefault(letter["to"].addresses[0].username, []).append(letter)
            self.say("250 ok")


class Server(socketserver.ThreadingTCPServer):
    daemon_threads = True
    request_queue_size = 128


def write_files():
    # Each step needs three clues and the step before, and r1 is the first choice for every clue.
    clues = [
        {"id": f"c{n}", "stage": 1, "text": f"Clue #{n}.",
         "known_by": ["r1", f"r{n % ROLES}", f"r{(n + 7) % ROLES}"]}
        for n in range(STEPS * 4)
    ]
    deductions = [
        {"id": f"d{n}", "text": f"Step {n}.",
         "from": [[f"c{3 * n + k}" for k in range(3)] + ([f"d{n - 1}"] if n else [])]}
        for n in range(STEPS)
    ]
    roles = [
        {"id": f"r{n}", "name": f"Rôle {n}", "essential": n < ESSENTIAL,
         "description": "Someone.", "secret": f"Secret #{n}."}
        for n in range(ROLES)
    ]
    mystery = {"title": "Mystère", "premise": "Who?", "culprit": "r0", "solution": f"d{STEPS - 1}",
               "roles": roles, "clues": clues, "deductions": deductions}
    now = datetime.now(timezone.utc)
    party = {
        "host": {"name": "Host", "email": "host@example.com"},
        "evening": (now + timedelta(days=7)).isoformat(),
        "stages": [(now - timedelta(days=1)).isoformat()],
        "guests": [{"name": f"G{n}", "email": f"g{n}@example.com"} for n in range(GUESTS)],
    }
    for name, value in [("mystery.json", mystery), ("party.json", party)]:
        with open(name, "w") as file:
            json.dump(value, file)
    os.mkdir("inbox")


def command(*words):
    return subprocess.run([os.environ["PROGRAM"], *words], capture_output=True, text=True, timeout=120)


def write_back(name, answer):
    letters = mailboxes[name]
    with open(f"inbox/{name}-{len(letters)}.eml", "w") as file:
        file.write(f"From: {name}@example.com\nIn-Reply-To: {letters[-1]['message-id']}\n\n{answer}\n")


def told(name):
    return "".join(letter.get_content() for letter in mailboxes[name])


def accept_offers_until_ready():
    for _ in range(5):
        for name, letters in list(mailboxes.items()):
            if "on the first line" in letters[-1].get_content():
                write_back(name, "Yes")
        result = command("run", "--once")
        if result.returncode == 0:
            return result.stdout
    raise AssertionError(result)


server = Server(("127.0.0.1", int(os.environ["PORT"])), Relay)
threading.Thread(target=server.serve_forever, daemon=True).start()
os.environ["LOCAL_SMTP"] = f"127.0.0.1:{os.environ['PORT']}"
write_files()
started = time.monotonic()

assert command("check").returncode == 0
assert command("run", "--once").returncode == 1
assert len(mailboxes) == GUESTS  # The host hears of g2 in place of g2's invitation.
assert "Mail to G2 was refused" in told("host")
assert "played by G0." in accept_offers_until_ready()

# The culprit drops out, and so does the guest with nearly all of the clues.
write_back("g0", "no")
write_back("g1", "no")
assert command("run", "--once").returncode == 1
guide = accept_offers_until_ready()
assert "G0 as" not in guide and "G1 as" not in guide

needed = [f"Clue #{n}." for n in range(STEPS * 3)]
players = [told(f"g{n}") for n in range(3, GUESTS)]
assert all(any(clue in text for text in players) for clue in needed)
assert not any(all(clue in text for clue in needed) for text in players + [told("g1")])
assert sum("You are the culprit" in text for text in players) == 1
assert command("guide").stdout in guide and command("status").returncode == 0
print(f"took {time.monotonic() - started:.1f} s")
