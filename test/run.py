#!/usr/bin/env python3
"""Drives the built server over real sockets. The runner sets PROGRAM and PORT."""
import concurrent.futures
import os
import random
import secrets
import socket
import subprocess
import tarfile
import time

PORT = int(os.environ["PORT"])
TOKENS = {name: secrets.token_hex(16) for name in ["ana", "ben", "cleo", "dev", "eve"]}

# How many accounts every graduate holds. slow/largest.sh sets all 200, which writes gigabytes.
CROWDED = int(os.environ.get("CROWDED", 5))


class Server:
    def __init__(self, folder, **settings):
        self.folder = folder
        self.settings = settings

    def __enter__(self):
        command = [os.environ["PROGRAM"], "--listen", f"127.0.0.1:{PORT}", "--data", self.folder]
        tokens = ",".join(f"{name}:{token}" for name, token in TOKENS.items())
        settings = {**os.environ, "TOKENS": tokens, **self.settings}
        self.process = subprocess.Popen(command, env=settings, stdout=subprocess.PIPE)
        assert self.process.stdout.readline().startswith(b"listening"), "it didn't start"
        return self

    def __exit__(self, *_):
        self.process.kill()
        self.process.wait()


class Console:
    def __init__(self, name):
        self.socket = socket.create_connection(("127.0.0.1", PORT), timeout=60)
        self.replies = self.socket.makefile(encoding="utf-8")
        self.read_reply()
        self.ok(f"login {TOKENS[name]}")

    def read_reply(self):
        lines = [self.replies.readline().rstrip("\n")]
        while lines[-1].startswith(" "):
            lines.append(self.replies.readline().rstrip("\n"))
        return lines

    def ok(self, line):
        """Sends a line that has to be accepted, and returns the reply's lines."""
        self.socket.sendall(f"{line}\n".encode())
        reply = self.read_reply()
        assert reply[-1].startswith("ok "), f"{line[:80]}: {reply[-1]}"
        return reply


def a_handover_survives_a_kill():
    with Server("small"):
        ana = Console("ana")
        for line in ["member ana ben", "account domain", "holds ana domain", "graduating ana"]:
            ana.ok(line)
        ana.ok("checklist")
        Console("ben").ok("confirm domain")

    with Server("small") as server:
        ben = Console("ben")
        ben.ok("remove ana from domain")
        ben.ok("farewell ana")
        assert "  kept    domain: held by ben" in ben.ok("rehearse")
        server.process.terminate()
        assert server.process.wait(10) == 0


def an_old_club_is_handed_over():
    """The data was written by a build that allowed any invisible character, and ignored tokens."""
    with tarfile.open(os.path.join(os.path.dirname(__file__), "old-club.tar.gz")) as archive:
        archive.extractall()

    twin, domain = "ben\u200b", "\ufeffdomain"
    with Server("before-tokens"):
        ben = Console("ben")
        shown = [line.strip() for line in ben.ok("show")]
        assert shown == [
            "member abe", "member ana", "member ben", f"member {twin}", "member cleo",
            "graduating ana", f"graduating {twin}", "account bank", f"account {domain}",
            "holds ana bank", f"holds ana {domain}", f"holds {twin} {domain}",
            f"holds cleo {domain}", "ok 5 members, 2 accounts",
        ]
        for line in shown[:-1]:
            ben.ok(line)

        # Abe is still the bank's successor, and Cleo's confirmation of the domain still counts.
        steps = ben.ok("checklist")
        assert steps[0] == "  No token yet, so they can't confirm until they have one: abe"
        assert steps[1].startswith("  1. abe gets into bank") and steps[-1] == "ok 5 steps left"

        # The old confirmation stands under a new mark, and is enough again without it.
        ben.ok(f"vital {domain}")
        ben.socket.sendall(f"remove ana from {domain}\n".encode())
        assert ben.read_reply() == [f"error a deputy has to confirm {domain} first"]
        ben.ok(f"forget vital {domain}")
        ben.ok(f"remove ana {twin} from {domain}")
        ben.ok(f"farewell {twin}")

        for line in [f"member {twin}", f"forget member {twin}", f"forget account {domain}"]:
            ben.ok(line)
        assert ben.ok("show")[-1] == "ok 4 members, 1 account"


def an_old_club_has_its_names_mended():
    with tarfile.open(os.path.join(os.path.dirname(__file__), "old-club.tar.gz")) as archive:
        archive.extractall("mended")

    with Server("mended/before-tokens"):
        ben = Console("ben")
        for line in ["ben\u200b to benny", "\ufeffdomain to domain", "abe to eve"]:
            ben.ok(f"rename {line}")

        # Dev's farewell was saved too.
        ben.socket.sendall(b"rename eve to dev\n")
        assert ben.read_reply() == [
            "error dev has graduated, so take their token off the server first"
        ]

    # The bank's successor now has a token, and Cleo's confirmation of the domain still counts.
    with Server("mended/before-tokens"):
        ben = Console("ben")
        assert all(line.isascii() for line in ben.ok("show"))
        Console("eve").ok("confirm bank")
        for line in ["remove ana from bank", "remove ana benny from domain", "farewell benny"]:
            ben.ok(line)


def a_club_that_was_renamed_past_a_token_loads():
    """The data was written in mid-handover, by a build that let Ana be renamed off her token."""
    with tarfile.open(os.path.join(os.path.dirname(__file__), "renamed-club.tar.gz")) as archive:
        archive.extractall()

    tokens = f"anna:{TOKENS['ana']},ben:{TOKENS['ben']}"
    with Server("before-token-checks", TOKENS=tokens):
        ana, ben = Console("ana"), Console("ben")
        assert [line.strip() for line in ben.ok("show")] == [
            "member anna", "member ben", "member cleo", "graduating anna", "account bank",
            "vital bank", "holds anna bank", "holds cleo bank", "ok 3 members, 1 account",
        ]

        # Ben is still the successor, and Cleo's confirmation as deputy still counts.
        for line in ["confirm bank", "remove anna from bank", "farewell anna"]:
            ben.ok(line)
        ana.socket.sendall(b"show\n")
        assert ana.read_reply() == ["error anna has graduated"]


def a_long_roster_fits_a_small_server():
    with Server("roster", STET_MEMORY="64M"):
        ben = Console("ben")
        ben.ok(f"member ben {' '.join(f'm{i}' for i in range(499))}")
        ben.ok(f"account {' '.join(f'a{i}' for i in range(200))}")
        assert ben.ok("show")[-1] == "ok 500 members, 200 accounts"
        assert ben.ok("risks")[-1] == "ok 0 of 200 accounts would rest on one member"
        ben.ok("forget account a0")


def no_club_locks_its_maintainers_out():
    """On a small server, any club can be corrected, and one of 20,000 holdings reported on."""
    draw = random.Random(1)
    sizes = [(draw.randint(2, 500), draw.randint(1, 200)) for _ in range(6)]
    shapes = [(people, things, draw.randint(1, people)) for people, things in sizes]
    for number, (people, things, holders) in enumerate(shapes + [(500, 200, 100), (500, 200, 500)]):
        members = [f"m{i}" for i in range(people)]
        accounts = " ".join(f"a{i}" for i in range(things))
        with Server(f"shape-{number}", STET_MEMORY="32M"):
            ben = Console("ben")
            ben.ok(f"member {' '.join(members)}")
            ben.ok(f"account {accounts}")
            for member in members[:holders]:
                ben.ok(f"holds {member} {accounts}")

        with Server(f"shape-{number}", STET_MEMORY="32M"):
            ben = Console("ben")
            ben.ok("help")
            ben.ok("graduating m0")
            if holders * things <= 20_000:
                for report in ["show", "rehearse", "risks", "checklist"]:
                    ben.ok(report)
            for line in ["m0 to m", "m to m0", "a0 to a", "a to a0"]:
                ben.ok(f"rename {line}")
            ben.ok("forget graduating m0")
            ben.ok(f"forget account {accounts}")
            assert ben.ok("show")[-1] == f"ok {people} members, 0 accounts"


def timed(console, line):
    began = time.monotonic()
    reply = console.ok(line)
    print(f"{line.split()[0]}: {time.monotonic() - began:.2f} s, {sum(map(len, reply))} bytes")
    return reply


def asked_at_once(line):
    consoles = [Console("cleo") for _ in range(8)]
    with concurrent.futures.ThreadPoolExecutor(len(consoles)) as pool:
        return list(pool.map(lambda console: console.ok(line), consoles))


def the_largest_club_is_handed_over():
    """Each limit is reached, and the search has to follow one chain through all the accounts."""
    graduates = [f"member-{i:03}".ljust(64, "x") for i in range(499)]
    accounts = [f"account-{i:03}".ljust(64, "x") for i in range(200)]
    with Server("large"):
        ben = Console("ben")
        ben.ok(f"member ben {' '.join(graduates)}")
        ben.ok(f"account {' '.join(accounts)}")
        for i, account in enumerate(accounts):
            for route in range(10):
                people = graduates[route:route + 7] if route else ["ben"]
                needs = people + [accounts[i - 1]]
                ben.ok(f"recover {account} with {' + '.join(needs)}")
        ben.ok(f"holds {graduates[0]} {' '.join(accounts)}")
        for member in graduates[1:]:
            ben.ok(f"holds {member} {' '.join(accounts[:CROWDED])}")
        assert timed(ben, "risks")[-1].startswith("ok 0 of 200 ")
        timed(ben, f"graduating {' '.join(graduates)}")

        assert timed(ben, "rehearse")[-1].startswith("ok 200 of 200 ")
        timed(ben, f"holds ben {accounts[0]}")
        assert timed(ben, "rehearse")[-1].startswith("ok 0 of 200 ")
        assert timed(ben, "risks")[-1].startswith("ok 200 of 200 ")
        holdings = 1 + 200 + 498 * CROWDED
        assert len(timed(ben, "show")[:-1]) == 500 + 499 + 200 + 2000 + holdings

        # Others ask for the largest reply and don't read it.
        stalled = [Console("cleo") for _ in range(20)]
        for console in stalled:
            console.socket.sendall(b"show\n")

        steps = timed(ben, "checklist")
        assert steps.pop() == f"ok {200 + 200 + 499} steps left"
        for step in steps:
            ben.ok(step.rpartition(":")[2])
        assert ben.ok("rehearse")[-1].startswith("ok 0 of 200 ")
        assert ben.ok("checklist") == ["ok nobody is graduating"]


def the_most_vital_accounts_are_handed_over():
    """Every account is vital, two members stay, and the server is killed once they've confirmed."""
    graduates = [f"member-{i:03}".ljust(64, "x") for i in range(498)]
    accounts = [f"account-{i:03}".ljust(64, "x") for i in range(200)]
    with Server("vital"):
        ben = Console("ben")
        ben.ok(f"member ben cleo {' '.join(graduates)}")
        ben.ok(f"account {' '.join(accounts)}")
        timed(ben, f"vital {' '.join(accounts)}")
        ben.ok(f"holds {graduates[0]} {' '.join(accounts)}")
        for member in graduates[1:]:
            ben.ok(f"holds {member} {' '.join(accounts[:CROWDED])}")
        assert timed(ben, "risks")[-1].startswith(f"ok {200 - CROWDED} of 200 ")
        ben.ok(f"graduating {' '.join(graduates)}")
        timed(ben, f"deputy {accounts[0]} ben")
        began = time.monotonic()
        steps = timed(ben, "checklist")
        assert time.monotonic() - began < 5
        assert steps.pop() == f"ok {400 + 200 + 498} steps left"
        consoles = {"ben": ben, "cleo": Console("cleo")}
        for step in steps[:400]:
            consoles[step.split()[1]].ok(step.rpartition(":")[2])

    with Server("vital"):
        ben = Console("ben")
        for step in steps[400:]:
            ben.ok(step.rpartition(":")[2])
        assert ben.ok("risks") == ["ok 0 of 200 accounts would rest on one member"]
        timed(ben, f"forget vital {' '.join(accounts)}")


def a_full_club_has_its_names_mended():
    """One member holds all 200 accounts, and one account is in each recovery of all the others."""
    members = [f"member-{i:03}".ljust(64, "x") for i in range(500)]
    accounts = [f"account-{i:03}".ljust(64, "x") for i in range(200)]
    member, account = "member-".ljust(64, "z"), "account-".ljust(64, "z")
    with Server("full"):
        ben = Console("ben")
        ben.ok(f"member {' '.join(members)}")
        ben.ok(f"account {' '.join(accounts)}")
        for other in accounts[1:]:
            for route in range(10):
                needs = [members[0], accounts[0]] + members[route + 1:route + 7]
                ben.ok(f"recover {other} with {' + '.join(needs)}")
        ben.ok(f"holds {members[0]} {' '.join(accounts)}")
        for holder in members[1:]:
            ben.ok(f"holds {holder} {' '.join(accounts[:CROWDED])}")
        before = ben.ok("show")
        timed(ben, f"rename {members[0]} to {member}")
        timed(ben, f"rename {accounts[0]} to {account}")

    with Server("full"):
        after = Console("ben").ok("show")
    assert after[-1] == "ok 500 members, 200 accounts"
    expected = [line.replace(members[0], member).replace(accounts[0], account) for line in before]
    assert sorted(sorted(line.split()) for line in after) == sorted(
        sorted(line.split()) for line in expected
    )


def nearly_everything_rests_on_everyone():
    """Each account needs the next, and the last 72 need seven members each, which is all 500."""
    members = [f"member-{i:03}".ljust(64, "x") for i in range(500)]
    accounts = [f"account-{i:03}".ljust(64, "x") for i in range(200)]
    chain = accounts[::-1]
    with Server("risks"):
        ben = Console("ben")
        ben.ok(f"member {' '.join(members)}")
        ben.ok(f"account {' '.join(accounts)}")
        ben.ok(f"vital {' '.join(accounts)}")
        for i, account in enumerate(chain):
            people = members[7 * i:7 * i + 7]
            ben.ok(f"recover {account} with {' + '.join(people + chain[:i][-1:])}")
            for route in range(9):
                # These are no help, since they need the account itself.
                needs = [account] + members[route:route + 7]
                ben.ok(f"recover {account} with {' + '.join(needs)}")

        began = time.monotonic()
        risks = timed(ben, "risks")
        assert time.monotonic() - began < 5
        assert risks.pop() == "ok 200 of 200 accounts would rest on one member"
        marked = [f"{account} (vital)" for account in accounts]
        assert risks == [
            f"  Without {member}: {', '.join(marked[:200 - i // 7])}"
            for i, member in enumerate(members)
        ]

    # The reply is far larger than the club, so those who ask at once have to take turns.
    with Server("risks", STET_MEMORY="96M"):
        for reply in asked_at_once("risks"):
            assert reply[:-1] == risks

        # The last member is in just one recovery. All the accounts above it rest on its successor.
        ben = Console("ben")
        ben.ok(f"forget vital {chain[71]}")
        ben.ok(f"graduating {members[-1]}")
        began = time.monotonic()
        steps = timed(ben, "checklist")
        assert time.monotonic() - began < 5
        exposed = ", ".join(account for account in accounts if account != chain[71])
        assert steps[-2:] == [
            f"  Vital, but would still rest on one member after these steps: {exposed}",
            "ok 3 steps left",
        ]
        for reply in asked_at_once("checklist"):
            assert reply == steps


def a_small_server_lists_the_steps_for_deputies():
    """Each of 20,000 holdings is named twice in the confirmations, and twice in the removals."""
    graduates = [f"member-{i:03}".ljust(64, "x") for i in range(100)]
    accounts = " ".join(f"account-{i:03}".ljust(64, "x") for i in range(200))
    with Server("deputies"):
        ben = Console("ben")
        for line in [f"member ben cleo {' '.join(graduates)}", f"account {accounts}"]:
            ben.ok(line)
        for member in graduates:
            ben.ok(f"holds {member} {accounts}")
        for line in [f"vital {accounts}", f"graduating {' '.join(graduates)}"]:
            ben.ok(line)
        steps = ben.ok("checklist")

    with Server("deputies", STET_MEMORY="48M"):
        for reply in asked_at_once("checklist"):
            assert reply == steps


def the_longest_roster_is_matched_to_its_tokens():
    """Every graduate has a token, and each account goes to a different member who has none."""
    names = [f"member-{i:03}".ljust(64, "x") for i in range(500)]
    staying, graduates = names[:200], names[200:]
    accounts = " ".join(f"a{i}" for i in range(200))
    tokens = [f"ben:{TOKENS['ben']}"] + [f"{name}:{secrets.token_hex(16)}" for name in graduates]
    with Server("tokens", TOKENS=",".join(tokens)):
        ben = Console("ben")
        timed(ben, f"member {' '.join(names)}")
        ben.ok(f"account {accounts}")
        ben.ok(f"holds {graduates[0]} {accounts}")
        ben.ok(f"graduating {' '.join(graduates)}")
        assert timed(ben, "checklist")[0].endswith(f"until they have one: {', '.join(staying)}")

        for name in graduates[1:]:
            ben.ok(f"farewell {name}")
        ben.socket.sendall(f"member {' '.join(reversed(names))}\n".encode())
        assert ben.read_reply() == [
            f"error {graduates[1]} has graduated, so take their token off the server first"
        ]


a_handover_survives_a_kill()
an_old_club_is_handed_over()
an_old_club_has_its_names_mended()
a_club_that_was_renamed_past_a_token_loads()
a_long_roster_fits_a_small_server()
no_club_locks_its_maintainers_out()
the_largest_club_is_handed_over()
the_most_vital_accounts_are_handed_over()
a_full_club_has_its_names_mended()
nearly_everything_rests_on_everyone()
a_small_server_lists_the_steps_for_deputies()
the_longest_roster_is_matched_to_its_tokens()
