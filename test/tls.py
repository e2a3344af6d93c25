#!/usr/bin/env python3
"""Runs the built program against a relay on the loopback address that has TLS and a login."""
import base64
import os
import pathlib
import shutil
import socketserver
import ssl
import subprocess
import sys
import threading

example = pathlib.Path(__file__).resolve().parent.parent / "example"
BOSSES = ["ana@mine.example", "tom@mine.example"]
USER, PASSWORD = "survey", "pick:and@shovel"
LOGIN = f"{USER}:{PASSWORD}@localhost"

if not shutil.which("openssl"):
    pathlib.Path(os.environ["SKIP_FILE"]).write_text("it needs openssl, to make certificates")
    sys.exit(0)


def make_certificate(name, *options):
    subprocess.run(
        ["openssl", "req", "-x509", "-newkey", "ec", "-pkeyopt", "ec_paramgen_curve:P-256",
         "-noenc", "-days", "2", "-subj", f"/CN={name}", "-keyout", f"{name}.key",
         "-out", f"{name}.pem", *options],
        check=True, capture_output=True,
    )


def issue(name, host, authority):
    make_certificate(
        name, "-CA", f"{authority}.pem", "-CAkey", f"{authority}.key",
        "-addext", f"subjectAltName=DNS:{host}", "-addext", "basicConstraints=CA:FALSE",
    )


class Session(socketserver.BaseRequestHandler):
    def reply(self, text):
        self.link.sendall(text.encode() + b"\r\n")

    def handle(self):
        self.link = self.request
        self.link.settimeout(30)
        try:
            self.reply("220 test relay")
            if self.before_tls():
                self.link = self.server.context.wrap_socket(self.link, server_side=True)
                self.inside_tls()
        except OSError:
            pass  # The program hangs up on a certificate that it doesn't trust.
        finally:
            self.link.close()

    def before_tls(self):
        """Offers a login in the clear, as an attacker would. Returns whether to start TLS."""
        for line in self.link.makefile("rb", buffering=0):
            verb = line.split()[0].decode()
            self.server.in_clear.add(verb)
            if verb == "STARTTLS" and self.server.starttls == "works":
                self.reply("220 go on")
                return True
            if verb == "EHLO":
                offer = "" if self.server.starttls == "missing" else "250-STARTTLS\r\n"
                self.reply(f"250-test relay\r\n{offer}250 AUTH PLAIN")
            elif verb == "QUIT":
                break
            else:
                self.reply("454 not now" if verb == "STARTTLS" else "250 ok")
        return False

    def inside_tls(self):
        lines, is_signed_in = self.link.makefile("rb"), False
        for line in lines:
            words = line.decode().split()
            if words[0] == "EHLO":
                self.reply("250-test relay\r\n250 AUTH PLAIN")
            elif words[0] == "AUTH":
                given = base64.b64decode(words[2]).decode()
                self.server.logins.append(given)
                is_signed_in = given == f"\0{USER}\0{PASSWORD}"
                # Some relays echo what they were sent, which mustn't reach the program's log.
                echo = given.replace("\0", " ")
                self.reply("235 welcome" if is_signed_in else f"535 no such login:{echo}")
            elif words[0] == "QUIT":
                return
            elif self.server.needs_login and not is_signed_in:
                self.reply("530 sign in first")
            elif words[0] == "DATA":
                self.reply("354 go on")
                if any(part == b".\r\n" for part in lines):
                    self.server.mailed.append(to)
                    self.reply("250 queued")
            else:
                if words[0] == "RCPT":
                    to = words[1].split("<")[1].split(">")[0]
                self.reply("250 ok")


def run(login, options=(), certificate="relay", starttls="works", needs_login=True):
    """Returns the program's exit code, its standard error, and the relay with what it saw."""
    with socketserver.TCPServer(("127.0.0.1", 0), Session) as relay:
        relay.context = ssl.SSLContext(ssl.PROTOCOL_TLS_SERVER)
        relay.context.load_cert_chain(f"{certificate}.pem", f"{certificate}.key")
        relay.starttls, relay.needs_login = starttls, needs_login
        relay.in_clear, relay.logins, relay.mailed = set(), [], []
        threading.Thread(target=relay.serve_forever, args=[0.05], daemon=True).start()
        env = {
            "SMTP": "localhost:%d" % relay.server_address[1],
            "SSL_CERT_FILE": os.path.abspath("trusted.pem"),
        }
        if login:
            env["SMTP_LOGIN"] = login
        done = subprocess.run(
            [os.environ["PROGRAM"], *options, example / "plan.json", "scan.csv"],
            env=env, capture_output=True, text=True, timeout=60,
        )
        relay.shutdown()
    print(done.stderr, end="")

    # Whatever happens, no password or mail goes unencrypted, and no password is printed.
    assert relay.in_clear <= {"EHLO", "STARTTLS", "QUIT"}, relay.in_clear
    assert "shovel" not in done.stdout + done.stderr
    return done.returncode, done.stderr, relay


def says_nobody_was_mailed(log):
    return "COULD NOT MAIL Ana Reyes" in log and "COULD NOT MAIL Tom Okafor" in log


with open("scan.csv", "w") as scan:
    subprocess.run([sys.executable, example / "make_scan.py"], stdout=scan, check=True)

make_certificate("trusted")
make_certificate("untrusted")
issue("relay", "localhost", "trusted")
issue("other-host", "other.example", "trusted")
issue("forged", "localhost", "untrusted")

code, log, relay = run(LOGIN)
assert code == 0 and relay.mailed == BOSSES

code, log, relay = run(None, needs_login=False)
assert code == 0 and relay.mailed == BOSSES and relay.logins == []

for login, answer in [(None, "530"), (f"{USER}:shovel@localhost", "535")]:
    code, log, relay = run(login)
    assert code == 1 and relay.mailed == []
    assert says_nobody_was_mailed(log) and f"the relay answered {answer}" in log

# Someone who poses as the relay gets neither the password nor a mail.
for pose in [
    {"certificate": "other-host"}, {"certificate": "forged"},
    {"starttls": "missing"}, {"starttls": "refused"},
]:
    code, log, relay = run(LOGIN, needs_login=False, **pose)
    assert code == 1 and relay.mailed == [] and relay.logins == [], pose
    assert says_nobody_was_mailed(log)

# A login for another host, or with no TLS to protect it, stops the run before it connects.
for login, options, reason in [
    (f"{USER}:{PASSWORD}@other.example", [], "another host"),
    (LOGIN, ["--no-tls"], "TLS"),
]:
    code, log, relay = run(login, options)
    assert code == 2 and reason in log and "SMTP_LOGIN" in log and not relay.in_clear
