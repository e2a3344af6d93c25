"""A small SMTP relay on the loopback address, which misbehaves as relay.py tells it to."""
import contextlib
import email
import email.policy
import enum
import socketserver
import threading
import time


class Fault(enum.Enum):
    """What the relay does about one recipient's address."""

    # It turns down just that address, and takes the mail for the others.
    REFUSE = enum.auto()  # For good.
    DEFER = enum.auto()  # For now.
    STALL = enum.auto()  # For now, but only after 65 s, which is longer than the program waits.

    # It ends the session as soon as it hears the address, and never sends the replies that it held.
    CLOSE = enum.auto()  # It first says that it's closing.
    CUT = enum.auto()  # It first refuses the address, as if the session would go on.
    VANISH = enum.auto()  # It says nothing.

    # It accepts the address, and then refuses the whole mail.
    BAR = enum.auto()  # Before the mail's text.
    BOUNCE = enum.auto()  # After it.

    # It delivers the mail to everyone, and then ends the session without confirming that.
    HANG_UP = enum.auto()


class Mode(enum.Enum):
    """How the relay takes commands and sends its replies."""

    ONE_BY_ONE = enum.auto()  # It doesn't offer PIPELINING.
    PIPELINE = enum.auto()  # It offers that, and answers each command at once.
    HOLD = enum.auto()  # It offers that, and holds its replies until a group of commands ends.


REFUSALS = {Fault.REFUSE: "550 no such user", Fault.DEFER: "452 mailbox full"}
LAST_WORDS = {
    Fault.CLOSE: b"421 too many errors\r\n",
    Fault.CUT: b"550 go away\r\n",
    Fault.VANISH: b"",
}
MAIL_REFUSAL = "554 not for them"


class Session(socketserver.StreamRequestHandler):
    timeout = 30
    held = b""

    def reply(self, text, may_wait=False):
        self.held += text.encode() + b"\r\n"
        if not (may_wait and self.server.mode is Mode.HOLD):
            self.wfile.write(self.held)
            self.held = b""

    def handle(self):
        self.taken = []
        self.reply("220 test relay")
        for line in self.rfile:
            verb = line[:4].upper()
            if verb == b"EHLO" and self.server.mode is not Mode.ONE_BY_ONE:
                self.reply("250-test relay\r\n250 PIPELINING")
            elif verb == b"RCPT":
                if not self.take_recipient(line.decode().split("<")[1].split(">")[0]):
                    return
            elif verb == b"DATA":
                if not self.take_mail():
                    return
            elif verb == b"QUIT":
                return
            else:
                self.reply("250 ok", may_wait=verb == b"MAIL")

    def take_recipient(self, to):
        """Returns whether the session goes on."""
        fault = self.server.faults.get(to)
        if fault in LAST_WORDS:
            self.wfile.write(LAST_WORDS[fault])
            return False
        if fault is Fault.STALL:
            time.sleep(65)
            self.reply("450 try later", may_wait=True)
        elif fault in REFUSALS:
            self.reply(REFUSALS[fault], may_wait=True)
        else:
            self.reply("250 ok", may_wait=True)
            self.taken.append(to)
        return True

    def take_mail(self):
        """Returns whether the session goes on."""
        faults = [self.server.faults.get(to) for to in self.taken]
        if Fault.BAR in faults or not self.taken:
            self.reply(MAIL_REFUSAL)
            return True
        self.reply("354 go on")
        data = b""
        for part in self.rfile:
            if part == b".\r\n":
                break
            data += part
        else:
            return False  # A mail isn't taken until its final dot.
        if Fault.BOUNCE in faults:
            self.reply(MAIL_REFUSAL)
            return True
        message = email.message_from_bytes(data, policy=email.policy.default)
        self.server.mails += [(to, message) for to in self.taken]
        if Fault.HANG_UP in faults:
            return False
        self.reply("250 queued")
        return True


@contextlib.contextmanager
def serving(faults, mode):
    """Takes a Fault for any addresses. Yields the relay's HOST:PORT, and the list that each mail is
    added to as it arrives, as (recipient, message)."""
    with socketserver.TCPServer(("127.0.0.1", 0), Session) as relay:
        relay.faults, relay.mode, relay.mails = faults, mode, []
        threading.Thread(target=relay.serve_forever, args=[0.01], daemon=True).start()
        yield "%s:%d" % relay.server_address, relay.mails
        relay.shutdown()
