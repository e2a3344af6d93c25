#!/usr/bin/env python3
"""Runs the built program against a small SMTP relay on the loopback address."""
import email
import email.policy
import os
import pathlib
import socketserver
import subprocess
import sys
import threading

example = pathlib.Path(__file__).resolve().parent.parent / "example"
ANA, TOM = "ana@mine.example", "tom@mine.example"


class Session(socketserver.StreamRequestHandler):
    timeout = 30

    def reply(self, text):
        self.wfile.write(text.encode() + b"\r\n")

    def handle(self):
        self.reply("220 test relay")
        for line in self.rfile:
            verb = line[:4].upper()
            if verb == b"RCPT":
                to = line.decode().split("<")[1].split(">")[0]
                self.reply("550 no such user" if self.server.faults.get(to) == "refuse" else "250 ok")
            elif verb == b"DATA":
                self.reply("354 go on")
                data = b""
                for part in self.rfile:
                    if part == b".\r\n":
                        break
                    data += part
                message = email.message_from_bytes(data, policy=email.policy.default)
                self.server.mails.append((to, message))
                if self.server.faults.get(to) == "hang up":
                    return
                self.reply("250 queued")
            elif verb == b"QUIT":
                return
            else:
                self.reply("250 ok")


def run(options, faults):
    """Returns the program's exit code, its standard error, and the mails that arrived."""
    with socketserver.TCPServer(("127.0.0.1", 0), Session) as relay:
        relay.mails, relay.faults = [], faults
        threading.Thread(target=relay.serve_forever, daemon=True).start()
        done = subprocess.run(
            [os.environ["PROGRAM"], *options, example / "plan.json", "scan.csv"],
            env={"SMTP": "127.0.0.1:%d" % relay.server_address[1]},
            capture_output=True, text=True, timeout=60,
        )
        relay.shutdown()
    print(done.stderr, end="")
    return done.returncode, done.stderr, relay.mails


def walls_in(message):
    lines = message.get_content().splitlines()
    return [line for line in lines if line.endswith((": OVER LIMIT", ": within limit"))]


with open("scan.csv", "w") as scan:
    subprocess.run([sys.executable, example / "make_scan.py"], stdout=scan, check=True)

code, log, mails = run(["--no-tls"], {})
assert code == 0
assert [(to, walls_in(message)) for to, message in mails] == [
    (ANA, ["Hanging wall: OVER LIMIT", "Footwall: within limit"]),
    (TOM, ["South end: within limit", "North end: within limit"]),
]
assert mails[0][1]["Subject"] == "Stope 1240-7 overbreak: 1 of 2 walls over limit"
assert mails[0][1]["From"] == "survey@mine.example"

# One boss's bad address doesn't keep the next boss's mail back.
code, log, mails = run(["--no-tls"], {ANA: "refuse"})
assert code == 1 and [to for to, _ in mails] == [TOM]
assert "COULD NOT MAIL Ana Reyes about Hanging wall, Footwall: the relay answered 550" in log

# A mail that the relay took without confirming isn't sent twice, or reported as sent.
code, log, mails = run(["--no-tls"], {ANA: "hang up"})
assert code == 1 and [to for to, _ in mails] == [ANA, TOM]
assert "MAY NOT HAVE MAILED Ana Reyes" in log and "mailed Tom Okafor" in log

# Nothing goes unencrypted unless that was asked for.
code, log, mails = run([], {})
assert code == 1 and mails == []
assert "COULD NOT MAIL Ana Reyes" in log and "TLS" in log
