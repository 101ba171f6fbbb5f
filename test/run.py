#!/usr/bin/env python3
"""Drives the built server over real sockets. The runner sets PROGRAM and PORT."""
import concurrent.futures
import os
import random
import re
import secrets
import socket
import subprocess
import tarfile
import tempfile
import time

HERE = os.path.dirname(os.path.abspath(__file__))
PROGRAM = os.path.abspath(os.environ["PROGRAM"])
PORT = int(os.environ["PORT"])
TOKENS = {name: secrets.token_hex(16) for name in ["ana", "ben", "cleo", "dev", "eve"]}

# How many accounts every graduate holds. slow/largest.sh sets all 200, which writes gigabytes.
CROWDED = int(os.environ.get("CROWDED", 5))

# A full club, in which each name is as long as it can be.
MEMBERS = [f"member-{i:03}".ljust(64, "x") for i in range(500)]
ACCOUNTS = [f"account-{i:03}".ljust(64, "x") for i in range(200)]
ALL_ACCOUNTS = " ".join(ACCOUNTS)


class Server:
    def __init__(self, folder="data", **settings):
        self.folder = folder
        self.settings = settings

    def __enter__(self):
        command = [PROGRAM, "--listen", f"127.0.0.1:{PORT}", "--data", self.folder]
        tokens = ",".join(f"{name}:{token}" for name, token in TOKENS.items())
        settings = {**os.environ, "TOKENS": tokens, **self.settings}
        self.process = subprocess.Popen(command, env=settings, stdout=subprocess.PIPE)
        assert self.process.stdout.readline().startswith(b"listening"), "it didn't start"
        return self

    def __exit__(self, *_):
        self.process.kill()
        self.process.wait()


class Console:
    def __init__(self, name):
        self.socket = socket.create_connection(("127.0.0.1", PORT), timeout=60)
        self.replies = self.socket.makefile(encoding="utf-8")
        self.read_reply()
        self.ok(f"login {TOKENS[name]}")

    def read_reply(self):
        lines = [self.replies.readline().rstrip("\n")]
        while lines[-1].startswith(" "):
            lines.append(self.replies.readline().rstrip("\n"))
        return lines

    def send(self, line):
        self.socket.sendall(f"{line}\n".encode())

    def ask(self, line):
        self.send(line)
        return self.read_reply()

    def ok(self, line):
        """Sends a line that has to be accepted, and returns the reply's lines."""
        reply = self.ask(line)
        assert reply[-1].startswith("ok "), f"{line[:80]}: {reply[-1]}"
        return reply

    def refused(self, line, reason):
        reply = self.ask(line)
        assert reply == [f"error {reason}"], f"{line[:80]}: {reply[-1]}"

    def timed(self, line, within=float("inf")):
        began = time.monotonic()
        reply = self.ok(line)
        seconds = time.monotonic() - began
        print(f"{line.split()[0]}: {seconds:.2f} s, {sum(map(len, reply))} bytes")
        assert seconds < within
        return reply

    def enroll(self, members, accounts=ACCOUNTS):
        self.ok(f"member {' '.join(members)}")
        self.ok(f"account {' '.join(accounts)}")

    def crowd(self, holders):
        """The first of them holds every account, and the rest hold the crowded ones."""
        self.ok(f"holds {holders[0]} {ALL_ACCOUNTS}")
        for holder in holders[1:]:
            self.ok(f"holds {holder} {' '.join(ACCOUNTS[:CROWDED])}")

    def follow(self, step):
        self.ok(step.rpartition(":")[2])


def asked_at_once(line):
    consoles = [Console("cleo") for _ in range(8)]
    with concurrent.futures.ThreadPoolExecutor(len(consoles)) as pool:
        return list(pool.map(lambda console: console.ok(line), consoles))


def unpack(name):
    """Returns the folder of a club that an earlier build saved."""
    with tarfile.open(os.path.join(HERE, name)) as archive:
        archive.extractall("unpacked")
    [folder] = os.listdir("unpacked")
    return os.path.join("unpacked", folder)


def the_readmes_handover_runs_as_shown():
    with open(os.path.join(HERE, "..", "README.md"), encoding="utf-8") as readme:
        turns = re.findall(r"^    (\w+)> (.*)\n((?:      .*\n)*    .*\n)", readme.read(), re.M)
    assert any(line == "farewell ana" for _, line, _ in turns)

    tokens = ",".join(f"{name}:{TOKENS[name]}" for name in ["ana", "ben", "cleo"])
    with Server(TOKENS=tokens):
        consoles = {name: Console(name) for name in ["ana", "ben", "cleo"]}
        for name, line, shown in turns:
            reply = consoles[name].ask(line)
            assert reply == [row[4:] for row in shown.splitlines()], f"{line}: {reply}"


def a_handover_survives_a_kill():
    with Server():
        ana = Console("ana")
        for line in ["member ana ben", "account domain", "holds ana domain", "graduating ana"]:
            ana.ok(line)
        ana.ok("checklist")
        Console("ben").ok("confirm domain")

    with Server() as server:
        ben = Console("ben")
        ben.ok("remove ana from domain")
        ben.ok("farewell ana")
        assert "  kept    domain: held by ben" in ben.ok("rehearse")
        server.process.terminate()
        assert server.process.wait(10) == 0


def an_old_club_is_handed_over():
    """The data was written by a build that allowed any invisible character, and ignored tokens."""
    folder = unpack("old-club.tar.gz")
    twin, domain = "ben\u200b", "\ufeffdomain"
    with Server(folder):
        ben = Console("ben")
        shown = [line.strip() for line in ben.ok("show")]
        assert shown == [
            "member abe", "member ana", "member ben", f"member {twin}", "member cleo",
            "graduating ana", f"graduating {twin}", "account bank", f"account {domain}",
            "holds ana bank", f"holds ana {domain}", f"holds {twin} {domain}",
            f"holds cleo {domain}", "ok 5 members, 2 accounts",
        ]
        for line in shown[:-1]:
            ben.ok(line)

        # Abe is still the bank's successor, and Cleo's confirmation of the domain still counts.
        steps = ben.ok("checklist")
        assert steps[0] == "  No token yet, so they can't confirm until they have one: abe"
        assert steps[1].startswith("  1. abe gets into bank") and steps[-1] == "ok 5 steps left"

        # The old confirmation stands under a new mark, and is enough again without it.
        ben.ok(f"vital {domain}")
        ben.refused(f"remove ana from {domain}", f"a deputy has to confirm {domain} first")
        ben.ok(f"forget vital {domain}")
        ben.ok(f"remove ana {twin} from {domain}")
        ben.ok(f"farewell {twin}")

        for line in [f"member {twin}", f"forget member {twin}", f"forget account {domain}"]:
            ben.ok(line)
        assert ben.ok("show")[-1] == "ok 4 members, 1 account"


def an_old_club_has_its_names_mended():
    folder = unpack("old-club.tar.gz")
    with Server(folder):
        ben = Console("ben")
        for line in ["ben\u200b to benny", "\ufeffdomain to domain", "abe to eve"]:
            ben.ok(f"rename {line}")

        # Dev's farewell was saved too.
        ben.refused(
            "rename eve to dev", "dev has graduated, so take their token off the server first"
        )

    # The bank's successor now has a token, and Cleo's confirmation of the domain still counts.
    with Server(folder):
        ben = Console("ben")
        assert all(line.isascii() for line in ben.ok("show"))
        Console("eve").ok("confirm bank")
        for line in ["remove ana from bank", "remove ana benny from domain", "farewell benny"]:
            ben.ok(line)


def a_club_that_was_renamed_past_a_token_loads():
    """The data was written in mid-handover, by a build that let Ana be renamed off her token."""
    folder = unpack("renamed-club.tar.gz")
    tokens = f"anna:{TOKENS['ana']},ben:{TOKENS['ben']}"
    with Server(folder, TOKENS=tokens):
        ana, ben = Console("ana"), Console("ben")
        assert [line.strip() for line in ben.ok("show")] == [
            "member anna", "member ben", "member cleo", "graduating anna", "account bank",
            "vital bank", "holds anna bank", "holds cleo bank", "ok 3 members, 1 account",
        ]

        # Ben is still the successor, and Cleo's confirmation as deputy still counts.
        for line in ["confirm bank", "remove anna from bank", "farewell anna"]:
            ben.ok(line)
        ana.refused("show", "anna has graduated")


def a_long_roster_fits_a_small_server():
    with Server(STET_MEMORY="64M"):
        ben = Console("ben")
        ben.enroll(["ben"] + [f"m{i}" for i in range(499)], [f"a{i}" for i in range(200)])
        assert ben.ok("show")[-1] == "ok 500 members, 200 accounts"
        assert ben.ok("risks")[-1] == "ok 0 of 200 accounts would rest on one member"
        ben.ok("forget account a0")


def no_club_locks_its_maintainers_out():
    """On a small server, any club can be corrected, and one of 20,000 holdings reported on."""
    draw = random.Random(1)
    sizes = [(draw.randint(2, 500), draw.randint(1, 200)) for _ in range(6)]
    shapes = [(people, things, draw.randint(1, people)) for people, things in sizes]
    for number, (people, things, holders) in enumerate(shapes + [(500, 200, 100), (500, 200, 500)]):
        members = [f"m{i}" for i in range(people)]
        accounts = " ".join(f"a{i}" for i in range(things))
        with Server(f"shape-{number}", STET_MEMORY="32M"):
            ben = Console("ben")
            ben.ok(f"member {' '.join(members)}")
            ben.ok(f"account {accounts}")
            for member in members[:holders]:
                ben.ok(f"holds {member} {accounts}")

        with Server(f"shape-{number}", STET_MEMORY="32M"):
            ben = Console("ben")
            ben.ok("help")
            ben.ok("graduating m0")
            if holders * things <= 20_000:
                for report in ["show", "rehearse", "risks", "checklist"]:
                    ben.ok(report)
            for line in ["m0 to m", "m to m0", "a0 to a", "a to a0"]:
                ben.ok(f"rename {line}")
            ben.ok("forget graduating m0")
            ben.ok(f"forget account {accounts}")
            assert ben.ok("show")[-1] == f"ok {people} members, 0 accounts"


def the_largest_club_is_handed_over():
    """Each limit is reached, and the search has to follow one chain through all the accounts."""
    graduates = MEMBERS[:499]
    with Server():
        ben = Console("ben")
        ben.enroll(["ben"] + graduates)
        for i, account in enumerate(ACCOUNTS):
            for route in range(10):
                people = graduates[route:route + 7] if route else ["ben"]
                needs = people + [ACCOUNTS[i - 1]]
                ben.ok(f"recover {account} with {' + '.join(needs)}")
        ben.crowd(graduates)
        assert ben.timed("risks")[-1].startswith("ok 0 of 200 ")
        ben.timed(f"graduating {' '.join(graduates)}")

        assert ben.timed("rehearse")[-1].startswith("ok 200 of 200 ")
        ben.timed(f"holds ben {ACCOUNTS[0]}")
        assert ben.timed("rehearse")[-1].startswith("ok 0 of 200 ")
        assert ben.timed("risks")[-1].startswith("ok 200 of 200 ")
        holdings = 1 + 200 + 498 * CROWDED
        assert len(ben.timed("show")[:-1]) == 500 + 499 + 200 + 2000 + holdings

        # Others ask for the largest reply and don't read it.
        stalled = [Console("cleo") for _ in range(20)]
        for console in stalled:
            console.send("show")

        steps = ben.timed("checklist")
        assert steps.pop() == f"ok {200 + 200 + 499} steps left"
        for step in steps:
            ben.follow(step)
        assert ben.ok("rehearse")[-1].startswith("ok 0 of 200 ")
        assert ben.ok("checklist") == ["ok nobody is graduating"]


def the_most_vital_accounts_are_handed_over():
    """Every account is vital, two members stay, and the server is killed once they've confirmed."""
    graduates = MEMBERS[:498]
    with Server():
        ben = Console("ben")
        ben.enroll(["ben", "cleo"] + graduates)
        ben.timed(f"vital {ALL_ACCOUNTS}")
        ben.crowd(graduates)
        assert ben.timed("risks")[-1].startswith(f"ok {200 - CROWDED} of 200 ")
        ben.ok(f"graduating {' '.join(graduates)}")
        ben.timed(f"deputy {ACCOUNTS[0]} ben")
        steps = ben.timed("checklist", within=5)
        assert steps.pop() == f"ok {400 + 200 + 498} steps left"
        consoles = {"ben": ben, "cleo": Console("cleo")}
        for step in steps[:400]:
            consoles[step.split()[1]].follow(step)

    with Server():
        ben = Console("ben")
        for step in steps[400:]:
            ben.follow(step)
        assert ben.ok("risks") == ["ok 0 of 200 accounts would rest on one member"]
        ben.timed(f"forget vital {ALL_ACCOUNTS}")


def a_full_club_has_its_names_mended():
    """One member holds all 200 accounts, and one account is in each recovery of all the others."""
    member, account = "member-".ljust(64, "z"), "account-".ljust(64, "z")
    with Server():
        ben = Console("ben")
        ben.enroll(MEMBERS)
        for other in ACCOUNTS[1:]:
            for route in range(10):
                needs = [MEMBERS[0], ACCOUNTS[0]] + MEMBERS[route + 1:route + 7]
                ben.ok(f"recover {other} with {' + '.join(needs)}")
        ben.crowd(MEMBERS)
        before = ben.ok("show")
        ben.timed(f"rename {MEMBERS[0]} to {member}")
        ben.timed(f"rename {ACCOUNTS[0]} to {account}")

    with Server():
        after = Console("ben").ok("show")
    assert after[-1] == "ok 500 members, 200 accounts"
    expected = [line.replace(MEMBERS[0], member).replace(ACCOUNTS[0], account) for line in before]
    assert sorted(sorted(line.split()) for line in after) == sorted(
        sorted(line.split()) for line in expected
    )


def describe_a_chain(console):
    """Each account is vital and needs the next. The last 72 need all 500 members, seven each."""
    console.enroll(MEMBERS)
    console.ok(f"vital {ALL_ACCOUNTS}")
    chain = ACCOUNTS[::-1]
    for i, account in enumerate(chain):
        people = MEMBERS[7 * i:7 * i + 7]
        console.ok(f"recover {account} with {' + '.join(people + chain[:i][-1:])}")
        for route in range(9):
            # These are no help, since they need the account itself.
            needs = [account] + MEMBERS[route:route + 7]
            console.ok(f"recover {account} with {' + '.join(needs)}")


def nearly_everything_rests_on_everyone():
    with Server():
        ben = Console("ben")
        describe_a_chain(ben)
        risks = ben.timed("risks", within=5)
        assert risks.pop() == "ok 200 of 200 accounts would rest on one member"
        marked = [f"{account} (vital)" for account in ACCOUNTS]
        assert risks == [
            f"  Without {member}: {', '.join(marked[:200 - i // 7])}"
            for i, member in enumerate(MEMBERS)
        ]

    # The reply is far larger than the club, so those who ask at once have to take turns.
    with Server(STET_MEMORY="96M"):
        for reply in asked_at_once("risks"):
            assert reply[:-1] == risks


def the_checklist_warns_of_nearly_every_account():
    """The last member is in one account's recovery, so all that need it rest on its successor."""
    handed_over = ACCOUNTS[-72]
    with Server():
        describe_a_chain(Console("ben"))

    with Server(STET_MEMORY="96M"):
        ben = Console("ben")
        ben.ok(f"forget vital {handed_over}")
        ben.ok(f"graduating {MEMBERS[-1]}")
        steps = ben.timed("checklist", within=5)
        exposed = ", ".join(account for account in ACCOUNTS if account != handed_over)
        assert steps[-2:] == [
            f"  Vital, but would still rest on one member after these steps: {exposed}",
            "ok 3 steps left",
        ]
        for reply in asked_at_once("checklist"):
            assert reply == steps


def a_small_server_lists_the_steps_for_deputies():
    """Each of 20,000 holdings is named twice in the confirmations, and twice in the removals."""
    graduates = MEMBERS[:100]
    with Server():
        ben = Console("ben")
        ben.enroll(["ben", "cleo"] + graduates)
        for member in graduates:
            ben.ok(f"holds {member} {ALL_ACCOUNTS}")
        for line in [f"vital {ALL_ACCOUNTS}", f"graduating {' '.join(graduates)}"]:
            ben.ok(line)
        steps = ben.ok("checklist")

    with Server(STET_MEMORY="48M"):
        for reply in asked_at_once("checklist"):
            assert reply == steps


def the_longest_roster_is_matched_to_its_tokens():
    """Every graduate has a token, and each account goes to a different member who has none."""
    staying, graduates = MEMBERS[:200], MEMBERS[200:]
    accounts = " ".join(f"a{i}" for i in range(200))
    tokens = [f"ben:{TOKENS['ben']}"] + [f"{name}:{secrets.token_hex(16)}" for name in graduates]
    with Server(TOKENS=",".join(tokens)):
        ben = Console("ben")
        ben.timed(f"member {' '.join(MEMBERS)}")
        ben.ok(f"account {accounts}")
        ben.ok(f"holds {graduates[0]} {accounts}")
        ben.ok(f"graduating {' '.join(graduates)}")
        assert ben.timed("checklist")[0].endswith(f"until they have one: {', '.join(staying)}")

        for name in graduates[1:]:
            ben.ok(f"farewell {name}")
        ben.refused(
            f"member {' '.join(reversed(MEMBERS))}",
            f"{graduates[1]} has graduated, so take their token off the server first",
        )


# Each test has an empty folder, which is removed before the next, since some fill gigabytes.
start = os.getcwd()
for test in [
    the_readmes_handover_runs_as_shown,
    a_handover_survives_a_kill,
    an_old_club_is_handed_over,
    an_old_club_has_its_names_mended,
    a_club_that_was_renamed_past_a_token_loads,
    a_long_roster_fits_a_small_server,
    no_club_locks_its_maintainers_out,
    the_largest_club_is_handed_over,
    the_most_vital_accounts_are_handed_over,
    a_full_club_has_its_names_mended,
    nearly_everything_rests_on_everyone,
    the_checklist_warns_of_nearly_every_account,
    a_small_server_lists_the_steps_for_deputies,
    the_longest_roster_is_matched_to_its_tokens,
]:
    with tempfile.TemporaryDirectory(dir=start) as scratch:
        os.chdir(scratch)
        test()
        os.chdir(start)
