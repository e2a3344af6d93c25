#!/usr/bin/env python3
"""Runs the built program on the example stope, against the relay in fake_relay.py.

Ana's mail has a wall over its limit, so it's the one that's copied. Tom's doesn't.
"""
import dataclasses
import itertools
import json
import os
import pathlib
import subprocess
import sys

from fake_relay import LAST_WORDS, MAIL_REFUSAL, REFUSALS, Fault, Mode, serving

EXAMPLE = pathlib.Path(__file__).resolve().parent.parent / "example"
ANA, TOM = "ana@mine.example", "tom@mine.example"
GROUND, CAPTAIN = "ground@mine.example", "captain@mine.example"
BOTH = [GROUND, CAPTAIN]

ANAS_MAIL = "Ana Reyes about Hanging wall, Footwall"
ANAS_WALLS = ["Hanging wall: OVER LIMIT", "Footwall: within limit"]
MAILED_ANA, MAILED_TOM = f"mailed {ANAS_MAIL}", "mailed Tom Okafor about South end, North end"

# Over one address, each of these loses the mail for all of its recipients.
SINKING_FAULTS = [*LAST_WORDS, Fault.BAR, Fault.BOUNCE]


@dataclasses.dataclass
class Run:
    code: int
    lines: list  # Standard error, without the program's name.
    mails: list  # Each that arrived, as (recipient, message).

    def readers(self):
        return [to for to, _ in self.mails]

    def readers_and_cc(self):
        return [(to, message["Cc"]) for to, message in self.mails]

    def lines_without_reasons(self):
        return [line.split(": ")[0] for line in self.lines]


def run(faults=None, copy_to=None, mode=Mode.ONE_BY_ONE, options=("--no-tls",)):
    plan = json.loads((EXAMPLE / "plan.json").read_text())
    if copy_to:
        plan["copy_to"] = copy_to
    pathlib.Path("plan.json").write_text(json.dumps(plan))
    with serving(faults or {}, mode) as (address, mails):
        done = subprocess.run(
            [os.environ["PROGRAM"], *options, "plan.json", "scan.csv"],
            env={"SMTP": address}, capture_output=True, text=True, timeout=120,
        )
    print(done.stderr, end="")
    lines = [line.removeprefix("overbreak: ") for line in done.stderr.splitlines()]
    return Run(done.returncode, lines, mails)


def walls_in(message):
    lines = message.get_content().splitlines()
    return [line for line in lines if line.endswith((": OVER LIMIT", ": within limit"))]


def ana_refused(reply):
    return f"COULD NOT MAIL {ANAS_MAIL}: the relay answered {reply}"


def not_copied(address):
    return f"COULD NOT COPY {address} on the mail to Ana Reyes"


def copy_refused(address, reply):
    return f"{not_copied(address)}: the relay answered {reply}"


def expect_ana_mailed_alone(ran, missed):
    assert ran.code == 1
    assert ran.readers_and_cc() == [(ANA, None), (TOM, None)]
    assert walls_in(ran.mails[0][1]) == ANAS_WALLS
    assert ran.lines_without_reasons() == [MAILED_ANA, *map(not_copied, missed), MAILED_TOM]


def test_each_boss_gets_their_own_walls():
    ran = run()
    assert ran.code == 0
    assert [(to, walls_in(message)) for to, message in ran.mails] == [
        (ANA, ANAS_WALLS),
        (TOM, ["South end: within limit", "North end: within limit"]),
    ]
    assert ran.mails[0][1]["Subject"] == "Stope 1240-7 overbreak: 1 of 2 walls over limit"
    assert ran.mails[0][1]["From"] == "survey@mine.example"


def test_a_refused_boss_does_not_hold_up_the_next():
    ran = run({ANA: Fault.REFUSE})
    assert ran.code == 1 and ran.readers() == [TOM]
    assert ran.lines == [ana_refused(REFUSALS[Fault.REFUSE]), MAILED_TOM]


def test_an_unconfirmed_mail_is_not_sent_twice_or_called_sent():
    ran = run({ANA: Fault.HANG_UP})
    assert ran.code == 1 and ran.readers() == [ANA, TOM]
    assert ran.lines_without_reasons() == [f"MAY NOT HAVE MAILED {ANAS_MAIL}", MAILED_TOM]


def test_nothing_goes_unencrypted_unless_that_was_asked_for():
    ran = run(options=[])
    assert ran.code == 1 and ran.mails == []
    assert ran.lines[0].startswith("COULD NOT MAIL Ana Reyes") and "TLS" in ran.lines[0]


def test_only_the_mail_with_a_flagged_wall_is_copied():
    ran = run(copy_to=BOTH)
    cc = ", ".join(BOTH)
    assert ran.code == 0 and ran.mails[0][1] is ran.mails[1][1] is ran.mails[2][1]
    assert ran.readers_and_cc() == [(ANA, cc), (GROUND, cc), (CAPTAIN, cc), (TOM, None)]


def test_whoever_is_refused_the_others_get_the_mail_once():
    """Each line gives its own reader's reason."""
    for drawn in itertools.product([None, *REFUSALS], repeat=3):
        faults = dict(zip([ANA, *BOTH], drawn))
        replies = {to: REFUSALS[fault] for to, fault in faults.items() if fault}
        for_ana = ana_refused(replies[ANA]) if ANA in replies else MAILED_ANA
        for_copies = [copy_refused(to, reply) for to, reply in replies.items() if to != ANA]
        ran = run(faults, BOTH)
        assert ran.code == (1 if replies else 0), faults
        assert ran.lines == [for_ana, *for_copies, MAILED_TOM], faults
        assert ran.readers() == [to for to in faults if to not in replies] + [TOM], faults


def test_a_boss_in_their_own_cc_gets_one_mail_and_the_refused_copy_is_named():
    ran = run({GROUND: Fault.REFUSE}, [ANA, *BOTH])
    assert ran.code == 1 and ran.readers() == [ANA, CAPTAIN, TOM]
    assert ran.lines == [MAILED_ANA, copy_refused(GROUND, REFUSALS[Fault.REFUSE]), MAILED_TOM]


def test_an_unconfirmed_copied_mail_is_not_sent_twice_and_a_refused_copy_is_still_called_that():
    unconfirmed = "the relay got the mail but didn't confirm it"
    ran = run({ANA: Fault.HANG_UP, GROUND: Fault.REFUSE}, BOTH)
    assert ran.code == 1 and ran.readers() == [ANA, CAPTAIN, TOM]
    assert ran.lines == [
        f"MAY NOT HAVE MAILED {ANAS_MAIL}: {unconfirmed}",
        copy_refused(GROUND, REFUSALS[Fault.REFUSE]),
        f"MAY NOT HAVE COPIED {CAPTAIN} on the mail to Ana Reyes: {unconfirmed}",
        MAILED_TOM,
    ]


def test_the_boss_gets_their_mail_once_when_a_copy_sinks_it():
    """That includes a relay that holds its replies, and has answered nothing when it vanishes."""
    for fault, mode, to in itertools.product(SINKING_FAULTS, Mode, BOTH):
        print(fault, mode, to)
        expect_ana_mailed_alone(run({to: fault}, BOTH, mode), missed=BOTH)


def test_a_boss_who_was_mailed_alone_is_not_named_as_a_missed_copy():
    expect_ana_mailed_alone(run({GROUND: Fault.VANISH}, [ANA, GROUND]), missed=[GROUND])


def test_it_is_no_failure_if_only_another_spelling_of_the_boss_is_refused():
    shouted = "ANA@mine.example"
    for fault in [*REFUSALS, *SINKING_FAULTS]:
        ran = run({shouted: fault}, [shouted])
        assert ran.code == 0 and ran.readers() == [ANA, TOM], fault
        assert ran.lines == [MAILED_ANA, MAILED_TOM], fault


def test_the_second_try_does_not_hide_that_the_boss_was_refused():
    ran = run({ANA: Fault.BOUNCE}, BOTH)
    assert ran.code == 1 and ran.readers() == [TOM]
    assert ran.lines[0] == ana_refused(MAIL_REFUSAL)


def slow_test_the_boss_gets_their_mail_when_a_relay_that_holds_its_replies_stalls_on_a_copy():
    """This takes over a minute, so it's left to slow/stall.sh."""
    expect_ana_mailed_alone(run({GROUND: Fault.STALL}, BOTH, Mode.HOLD), missed=BOTH)


def main():
    with open("scan.csv", "w") as scan:
        subprocess.run([sys.executable, EXAMPLE / "make_scan.py"], stdout=scan, check=True)
    prefixes = ("test_", "slow_test_") if "--stall" in sys.argv else "test_"
    for name, test in globals().items():
        if name.startswith(prefixes):
            print(f"-- {name}")
            test()


main()
