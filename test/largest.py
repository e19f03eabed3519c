#!/usr/bin/env python3
# Runs the built server at its largest: 256 dishes in 64 groups, each with 256 bands of all 65,536
# channels, on 256 nodes. Nodes then fail one by one while 100 sessions watch. Then half of the
# groups stop scanning, and the scans take the room of their proposals. The groups then restore the
# channels that they dropped. One group reverses its ranks with a proposal waiting, and after a loss.
# Last, a mistyped limit is corrected under every group's proposal.
import os
import socket
import subprocess
import time

PORT = int(os.environ["PORT"])
TOKEN = "ann-0123456789abcdef"
GROUPS, NODES, CHANNELS, FAILURES = 64, 256, 65536, 3
slowest = {}


def start_server():
    command = [os.environ["PROGRAM"], "--listen", f"127.0.0.1:{PORT}"]
    server = subprocess.Popen(command, env={"OPERATORS": f"ann:{TOKEN}"}, stdout=subprocess.PIPE)
    assert server.stdout.readline().startswith(b"listening")
    return server


def send(session, line):
    """Returns the words of each line in the reply, which has to be OK."""
    began = time.monotonic()
    session.write(f"{line}\n".encode())
    session.flush()
    details = []
    while (reply := session.readline().decode()).startswith(("  ", "NOTICE")):
        if reply.startswith("  "):
            details.append(reply.split())
    assert reply.startswith("OK"), (line, reply)
    verb = line.split()[0]
    slowest[verb] = max(slowest.get(verb, 0), time.monotonic() - began)
    return details


def sign_in():
    session = socket.create_connection(("127.0.0.1", PORT), timeout=60).makefile("rwb")
    send(session, f"login {TOKEN}")
    return session


def all_bands(is_reversed=False):
    ranks = [256 - at * 7 % 256 if is_reversed else at * 7 % 256 + 1 for at in range(256)]
    return " ".join(f"{at * 256}-{at * 256 + 255}:{rank}" for at, rank in enumerate(ranks))


def set_up(session):
    send(session, "array 256")
    share = GROUPS * CHANNELS // NODES  # The nodes have exactly enough room.
    for node in range(NODES):
        send(session, f"node n{node} {share * 6} {share * 24}")
    for group in range(GROUPS):
        send(session, f"create g{group}")
        send(session, f"claim g{group} {group * 4}-{group * 4 + 3}")
        send(session, f"channels g{group} {all_bands()}")
        send(session, f"average g{group} 8s")
        send(session, f"configure g{group}")
        send(session, f"scan g{group}")


def channels_in(text):
    first, _, last = text.partition("-")
    return range(int(first), int(last or first) + 1)


def check_coverage(shown, dropped):
    """Every channel is listed once, and just the lowest-ranked ones are dropped."""
    channels, dropped_ranks = [], []
    for words in shown:
        if words[0] == "plan":
            block = channels_in(words[1])
            channels += block
            assert words[4] != "lost"
            if words[4] == "dropped":
                dropped_ranks += [int(words[3])] * len(block)
    assert sorted(channels) == list(range(CHANNELS))
    assert len(dropped_ranks) == dropped
    assert min(dropped_ranks, default=257) == 257 - dropped // 256


def homes(session):
    plan = [words for words in send(session, "show g63") if words[0] == "plan"]
    return {channel: words[-1] for words in plan for channel in channels_in(words[1])}


def rank(session, is_reversed):
    """Gives every channel of one group a new rank, which moves none."""
    before = homes(session)
    details = send(session, f"rank g63 {all_bands(is_reversed)}")
    assert homes(session) == before and len(before) == CHANNELS
    return details


def kept(proposals):
    return [int(words[3]) for words in proposals]


def take_room(session):
    """Spreads one node's worth of spare room over all of the others, and then fails two."""
    planned, half, first = CHANNELS - FAILURES * 256, GROUPS // 2, FAILURES
    share = GROUPS * CHANNELS // NODES + 66
    for node in range(first, NODES):
        send(session, f"node n{node} {share * 6} {share * 24}")
    for group in range(half):
        send(session, f"stop g{group}")
    assert kept(send(session, f"fail n{first}")) == [planned] * GROUPS
    after = kept(send(session, f"fail n{first + 1}"))
    assert after[half:] == [planned] * half and max(after[1:half]) < planned
    assert sum(after) == (NODES - first - 2) * share

    # Now the scans are short too, until one stops, and then a whole group's room comes free.
    assert kept(send(session, f"fail n{first + 2}"))[-1] < planned
    send(session, f"stop g{half}")
    send(session, f"propose g{GROUPS - 1}")
    send(session, "deconfigure g0")
    assert kept(send(session, "show g63")[-1:]) == [planned]
    send(session, "remove g1")
    send(session, "configure g2")


def restore(session):
    """One scan restores from the stopped groups' proposals, and the rest from recovered nodes."""
    dropped, failed = FAILURES * 256, FAILURES + 9
    watchers = [sign_in() for _ in range(10)]
    for node in range(FAILURES + 3, failed):  # This leaves no room spare.
        held = sum(kept(send(session, f"fail n{node}")))
    [offer] = send(session, f"accept g63 {CHANNELS - dropped}")
    assert offer[:5] == ["restorable", "g63", str(dropped), "of", str(dropped)]
    assert send(session, "restore g63") == [["restored", offer[6]]]
    check_coverage(send(session, "show g63"), 0)
    assert sum(kept(send(session, f"fail n{FAILURES}"))) == held - CHANNELS

    for node in range(failed):
        offers = send(session, f"recover n{node}")
    assert [words[1] for words in offers] == [f"g{group}" for group in range(3, GROUPS - 1)]
    for words in offers:
        assert send(session, f"restore {words[1]}") == [["restored", words[6]]]
    check_coverage(send(session, "show g3"), 0)
    for watcher in watchers:
        assert watcher.readline().startswith(b"NOTICE proposal")


def correct_limits(session):
    """Every group is offered room on a node that turns out to have much less."""
    failures, room = 32, 5 * CHANNELS
    send(session, "node n255 1000000000 1000000000")
    for node in range(failures):
        proposals = send(session, f"fail n{node}")
    assert kept(proposals) == [CHANNELS] * (GROUPS - 2)

    # The scans are the newest 31 groups, and keep everything. The others lose just what's gone.
    after = kept(send(session, f"node n255 {room * 6} {room * 24}"))
    limits = [int(words[3].split("/")[1]) for words in send(session, "nodes")[failures:]]
    assert sum(after) == sum(limits) // 6
    assert after[-31:] == [CHANNELS] * 31 and after[0] == CHANNELS and after[-32] < CHANNELS


server = start_server()
try:
    session = sign_in()
    set_up(session)
    watchers = [sign_in() for _ in range(100)]
    for node in range(FAILURES):
        proposals = send(session, f"fail n{node}")
        assert len(proposals) == GROUPS
    send(session, f"fail n{FAILURES}")
    assert send(session, f"recover n{FAILURES}") == proposals
    for watcher in watchers:
        assert watcher.readline().startswith(b"NOTICE proposal g0 keep")
    [offer] = rank(session, is_reversed=True)
    assert offer[:-1] == proposals[-1][:-1] and offer[-1] == "0-255,28160-28415,46848-47103"
    assert rank(session, is_reversed=False) == proposals[-1:]
    for words in proposals:
        send(session, f"accept {words[1]} {words[3]}")
    check_coverage(send(session, "show g63"), FAILURES * 256)
    rank(session, is_reversed=True)
    before = send(session, "show g63")
    for line in ["nodes", "groups", "dishes"]:
        send(session, line)

    server.kill()
    server.wait()
    began = time.monotonic()
    server = start_server()
    slowest["restart"] = time.monotonic() - began
    session = sign_in()
    assert send(session, "show g63") == before
    rank(session, is_reversed=False)
    take_room(session)
    restore(session)
    correct_limits(session)
    print("slowest:", ", ".join(f"{verb} {took * 1000:.0f} ms" for verb, took in slowest.items()))
finally:
    server.kill()
    server.wait()
