#!/usr/bin/env python3
"""Runs the built program against a small SMTP relay on the loopback address."""
import email
import email.policy
import itertools
import json
import os
import pathlib
import socketserver
import subprocess
import sys
import threading
import time

example = pathlib.Path(__file__).resolve().parent.parent / "example"
ANA, TOM = "ana@mine.example", "tom@mine.example"
GROUND, CAPTAIN = "ground@mine.example", "captain@mine.example"
REFUSALS = {"refuse": "550 no such user", "defer": "452 mailbox full"}
LAST_WORDS = {"close": b"421 too many errors\r\n", "cut": b"550 go away\r\n", "vanish": b""}


class Session(socketserver.StreamRequestHandler):
    timeout = 30
    held = b""

    def reply(self, text, may_wait=False):
        """A relay that pipelines may hold its replies until the end of a group of commands."""
        self.held += text.encode() + b"\r\n"
        if not (may_wait and self.server.faults.get("relay") == "hold"):
            self.wfile.write(self.held)
            self.held = b""

    def handle(self):
        self.reply("220 test relay")
        taken = []
        for line in self.rfile:
            verb = line[:4].upper()
            if verb == b"RCPT":
                to = line.decode().split("<")[1].split(">")[0]
                fault = self.server.faults.get(to)
                if fault in LAST_WORDS:
                    self.wfile.write(LAST_WORDS[fault])
                    return
                if fault == "stall":
                    time.sleep(65)
                    self.reply("450 try later", may_wait=True)
                    continue
                self.reply(REFUSALS.get(fault, "250 ok"), may_wait=True)
                if fault not in REFUSALS:
                    taken.append(to)
            elif verb == b"MAIL":
                self.reply("250 ok", may_wait=True)
            elif verb == b"EHLO" and self.server.faults.get("relay") in ("pipeline", "hold"):
                self.reply("250-test relay\r\n250 PIPELINING")
            elif verb == b"DATA":
                faults = [self.server.faults.get(to) for to in taken]
                if "bar" in faults or not taken:
                    self.reply("554 not for them")
                    continue
                self.reply("354 go on")
                data = b""
                for part in self.rfile:
                    if part == b".\r\n":
                        break
                    data += part
                else:
                    return  # A mail isn't taken until its final dot.
                message = email.message_from_bytes(data, policy=email.policy.default)
                if "bounce" in faults:
                    self.reply("554 not for them")
                    continue
                self.server.mails += [(to, message) for to in taken]
                if "hang up" in faults:
                    return
                self.reply("250 queued")
            elif verb == b"QUIT":
                return
            else:
                self.reply("250 ok")


def run(options, faults, **fields):
    """Returns the program's exit code, its standard error, and the mails that arrived."""
    plan = json.loads((example / "plan.json").read_text())
    pathlib.Path("plan.json").write_text(json.dumps(plan | fields))
    with socketserver.TCPServer(("127.0.0.1", 0), Session) as relay:
        relay.mails, relay.faults = [], faults
        threading.Thread(target=relay.serve_forever, args=[0.01], daemon=True).start()
        done = subprocess.run(
            [os.environ["PROGRAM"], *options, "plan.json", "scan.csv"],
            env={"SMTP": "127.0.0.1:%d" % relay.server_address[1]},
            capture_output=True, text=True, timeout=120,
        )
        relay.shutdown()
    print(done.stderr, end="")
    return done.returncode, done.stderr, relay.mails


def walls_in(message):
    lines = message.get_content().splitlines()
    return [line for line in lines if line.endswith((": OVER LIMIT", ": within limit"))]


with open("scan.csv", "w") as scan:
    subprocess.run([sys.executable, example / "make_scan.py"], stdout=scan, check=True)

code, log, mails = run(["--no-tls"], {})
assert code == 0
assert [(to, walls_in(message)) for to, message in mails] == [
    (ANA, ["Hanging wall: OVER LIMIT", "Footwall: within limit"]),
    (TOM, ["South end: within limit", "North end: within limit"]),
]
assert mails[0][1]["Subject"] == "Stope 1240-7 overbreak: 1 of 2 walls over limit"
assert mails[0][1]["From"] == "survey@mine.example"

# One boss's bad address doesn't keep the next boss's mail back.
code, log, mails = run(["--no-tls"], {ANA: "refuse"})
assert code == 1 and [to for to, _ in mails] == [TOM]
assert "COULD NOT MAIL Ana Reyes about Hanging wall, Footwall: the relay answered 550" in log

# A mail that the relay took without confirming isn't sent twice, or reported as sent.
code, log, mails = run(["--no-tls"], {ANA: "hang up"})
assert code == 1 and [to for to, _ in mails] == [ANA, TOM]
assert "MAY NOT HAVE MAILED Ana Reyes" in log and "mailed Tom Okafor" in log

# Nothing goes unencrypted unless that was asked for.
code, log, mails = run([], {})
assert code == 1 and mails == []
assert "COULD NOT MAIL Ana Reyes" in log and "TLS" in log


def run_copied(faults, copy_to=(GROUND, CAPTAIN)):
    """Returns the exit code, the lines of standard error, and who got a mail."""
    code, log, mails = run(["--no-tls"], faults, copy_to=copy_to)
    lines = [line.removeprefix("overbreak: ") for line in log.splitlines()]
    return code, lines, [to for to, _ in mails]


def not_copied(address, reply):
    return f"COULD NOT COPY {address} on the mail to Ana Reyes: the relay answered {reply}"


ANAS, TOMS = "Ana Reyes about Hanging wall, Footwall", "Tom Okafor about South end, North end"

# Ana's mail has a wall over its limit, and Tom's doesn't.
code, log, mails = run(["--no-tls"], {}, copy_to=[GROUND, CAPTAIN])
both = f"{GROUND}, {CAPTAIN}"
assert code == 0 and mails[0][1] is mails[1][1] is mails[2][1]
assert [(to, message["Cc"]) for to, message in mails] == [
    (ANA, both), (GROUND, both), (CAPTAIN, both), (TOM, None),
]

# Whoever is refused, the others get the mail once, and each line gives its own reader's reason.
for faults in itertools.product([None, *REFUSALS], repeat=3):
    faults = dict(zip([ANA, GROUND, CAPTAIN], faults))
    replies = {to: REFUSALS[fault] for to, fault in faults.items() if fault}
    for_ana = f"mailed {ANAS}"
    if ANA in replies:
        for_ana = f"COULD NOT MAIL {ANAS}: the relay answered {replies[ANA]}"
    for_copies = [not_copied(to, reply) for to, reply in replies.items() if to != ANA]
    assert run_copied(faults) == (
        1 if replies else 0,
        [for_ana, *for_copies, f"mailed {TOMS}"],
        [to for to in faults if to not in replies] + [TOM],
    ), faults

# A boss who's in their own Cc gets one mail, and the copy that's named is still the refused one.
assert run_copied({GROUND: "refuse"}, [ANA, GROUND, CAPTAIN]) == (
    1,
    [f"mailed {ANAS}", not_copied(GROUND, REFUSALS["refuse"]), f"mailed {TOMS}"],
    [ANA, CAPTAIN, TOM],
)

# A copied mail that wasn't confirmed isn't sent twice, and a refused copy is still called that.
unconfirmed = "the relay got the mail but didn't confirm it"
assert run_copied({ANA: "hang up", GROUND: "refuse"}) == (
    1,
    [
        f"MAY NOT HAVE MAILED {ANAS}: {unconfirmed}",
        not_copied(GROUND, REFUSALS["refuse"]),
        f"MAY NOT HAVE COPIED {CAPTAIN} on the mail to Ana Reyes: {unconfirmed}",
        f"mailed {TOMS}",
    ],
    [ANA, CAPTAIN, TOM],
)

# A relay may end the session over a copy, or refuse the whole mail. The boss still gets it, once.
SINKERS, RELAYS = [*LAST_WORDS, "bar", "bounce"], [None, "pipeline", "hold"]
for fault, relay, to in itertools.product(SINKERS, RELAYS, [GROUND, CAPTAIN]):
    code, log, mails = run(["--no-tls"], {to: fault, "relay": relay}, copy_to=[GROUND, CAPTAIN])
    assert code == 1, (fault, relay)
    assert [(to, message["Cc"]) for to, message in mails] == [(ANA, None), (TOM, None)], fault
    assert walls_in(mails[0][1]) == ["Hanging wall: OVER LIMIT", "Footwall: within limit"]
    assert [line.split(": ")[1] for line in log.splitlines()] == [
        f"mailed {ANAS}",
        f"COULD NOT COPY {GROUND} on the mail to Ana Reyes",
        f"COULD NOT COPY {CAPTAIN} on the mail to Ana Reyes",
        f"mailed {TOMS}",
    ]

# A relay that holds its replies has answered nothing yet when it hangs up or stalls over a copy.
# The stall takes over a minute, so it's left to slow/stall.sh.
for fault in ["vanish", "stall"] if "--stall" in sys.argv else ["vanish"]:
    code, lines, got = run_copied({GROUND: fault, "relay": "hold"})
    assert code == 1 and got == [ANA, TOM], fault
    assert [line.split(": ")[0] for line in lines] == [
        f"mailed {ANAS}",
        f"COULD NOT COPY {GROUND} on the mail to Ana Reyes",
        f"COULD NOT COPY {CAPTAIN} on the mail to Ana Reyes",
        f"mailed {TOMS}",
    ]

# A boss who got their mail alone isn't named as a copy that didn't go.
code, lines, got = run_copied({GROUND: "vanish"}, [ANA, GROUND])
assert code == 1 and got == [ANA, TOM]
assert [line.split(": ")[0] for line in lines] == [
    f"mailed {ANAS}", f"COULD NOT COPY {GROUND} on the mail to Ana Reyes", f"mailed {TOMS}",
]

# Nor is it a failure if the relay only objects to another spelling of their own address.
SHOUTED = "ANA@mine.example"
for fault in [*REFUSALS, *SINKERS]:
    assert run_copied({SHOUTED: fault}, [SHOUTED]) == (
        0, [f"mailed {ANAS}", f"mailed {TOMS}"], [ANA, TOM],
    ), fault

# If it's the boss that the relay won't have, the second try doesn't hide that.
code, lines, got = run_copied({ANA: "bounce"})
assert code == 1 and got == [TOM]
assert lines[0] == f"COULD NOT MAIL {ANAS}: the relay answered 554 not for them"
