#!/usr/bin/env python3
"""Plays against the built server, over real sockets, with a crowded tree and as many birds
as it allows."""
import ipaddress
import itertools
import os
import socket
import string
import subprocess
import threading
import time

PORT = int(os.environ["PORT"])
MAX_BIRDS = 200
NAMES = [a + b for a in string.ascii_lowercase for b in string.ascii_lowercase][:MAX_BIRDS]
ADDRESSES = (str(ipaddress.ip_address("127.1.0.1") + n) for n in itertools.count())


class Bird:
    def __init__(self, name, address=None):
        """It has a loopback address to itself, unless it's given one."""
        source = (address or next(ADDRESSES), 0)
        self.socket = socket.create_connection(("127.0.0.1", PORT), 60, source)
        self.lines = self.socket.makefile("r", encoding="utf-8")
        assert "Welcome" in self.ask(name)

    def ask(self, line):
        """Sends a line, and returns its reply without any news."""
        # `who` follows it, to mark where the reply ends.
        self.socket.sendall(f"{line}\nwho\n".encode())
        reply = ""
        for got in self.lines:
            if got.startswith("In the tree: "):
                self.company = got.count(",") + 1
                return reply
            if not got.startswith("* "):
                reply += got
        raise AssertionError(f"the server hung up after {line!r}")

    def quit(self, first=""):
        """Sends some lines and leaves. Returns all that it was sent."""
        with self.socket, self.lines:
            self.socket.sendall(f"{first}quit\n".encode())
            return self.lines.read()


def fill_tree(birds):
    """Hangs warps from every branch, and weaves a short weft through each three of them."""
    strands = 0
    for twig, length, first in [("b", 7, 1), ("k", 7, 1), ("b", 8, 21), ("l", 8, 21)]:
        for left in range(first, first + 16, 4):
            bird = birds[strands]  # They take turns, since each bird's pace is limited.
            for column in range(left + 1, left + 4):
                reply = bird.ask(f"fetch start {twig}{column} s {length} done") + bird.ask("drop")
                strands += "holds" in reply
            for depth in range(1, length + 1):
                sides = "o u o" if depth % 2 else "u o u"
                line = f"fetch start {chr(ord(twig) + depth)}{left} e {sides} done"
                strands += "holds" in bird.ask(line) + bird.ask("drop")
    return strands


def play():
    birds = [Bird(name) for name in NAMES]
    assert birds[-1].company == MAX_BIRDS
    with socket.create_connection(("127.0.0.1", PORT), timeout=60) as extra:
        assert b"full" in extra.recv(1000)

    strands = fill_tree(birds)
    assert strands > 120, strands

    # Everyone sends the costliest lines at once. The first takes about 1,250 steps.
    shuttle = "fetch start s1 " + "e 15 back 15 " * 37 + "drop"
    lines = [shuttle, "say " + "a" * 500, "wind", "sing hen", "tug 2", "tree", "strands"]
    waits = []

    def pester(bird):
        for line in lines * 2:
            began = time.monotonic()
            assert bird.ask(line)
            waits.append(time.monotonic() - began)

    threads = [threading.Thread(target=pester, args=(bird,)) for bird in birds]
    for thread in threads:
        thread.start()
    for thread in threads:
        thread.join()
    assert len(waits) == MAX_BIRDS * len(lines) * 2
    print(f"{strands} strands, and the longest wait for a reply was {max(waits):.2f} s")


def fastest_reply(birds, line):
    """The best of many tries, which a busy machine hardly changes."""
    times = []
    for bird in birds * 10:
        began = time.monotonic()
        assert "out of breath" not in bird.ask(line)
        times.append(time.monotonic() - began)
    return min(times)


def hang_from_one_strand(birds):
    """Weaves a mat of 23 strands, which all fall with the first."""
    lines = ["fetch start k2 s 8 e n 7 e s 7 done"]
    lines += [f"fetch straw start {row}1 e o u o e 13 done" for row in "mno"]
    lines += [f"fetch start l{column} s o u o s 3 done" for column in range(6, 17) if column % 4]
    lines += [f"fetch start l{column} s o u o done" for column in (5, 8, 12, 16, 17)]
    lines += [f"fetch start {row}{column} e o u o done" for row in "pqr" for column in (8, 12)]
    for bird, line in zip(birds, lines):
        assert "holds" in bird.ask(line), line


def keep_previews():
    birds = [Bird(name, "127.0.0.1") for name in NAMES]
    hang_from_one_strand(birds)
    before = fastest_reply(birds[:10], "help")
    for bird in birds:
        assert "strand 23" in bird.ask("tug 1")
    after = fastest_reply(birds[:10], "help")
    assert after < 3 * before, f"previews slowed a reply {after / before:.1f} times"


def pile_up():
    """Most birds leave all that the server keeps for one: a blade, a preview and a full outbox.
    A line that goes to every bird should cost no more than it did."""
    talkers = [Bird(name) for name in NAMES[:40]]
    idlers = [Bird(name) for name in NAMES[40:]]
    hang_from_one_strand(talkers)
    before = fastest_reply(talkers[:10], "say hello")

    squares = [f"{row}{column}" for row in "efghi" for column in [*range(1, 17), *range(21, 37)]]
    for bird, square in zip(idlers, squares):
        assert f"Tip at {square}" in bird.ask(f"fetch start {square}")
        assert "strand 23" in bird.ask("tug 1")
        # It stops reading now, and the system mustn't hold its backlog for it.
        bird.socket.setsockopt(socket.SOL_SOCKET, socket.SO_RCVBUF, 32 << 10)

    for count in (25, 20):
        for bird in talkers[10:] * count:
            assert "You say" in bird.ask("say " + "a" * 500)
        # They come back from new addresses, since one hasn't the breath for it all.
        for at in range(10, 40):
            talkers[at].quit()
            talkers[at] = Bird(NAMES[at])

    after = fastest_reply(talkers[:10], "say hello")
    assert after < 1.5 * before, f"what piled up slowed a reply {after / before:.1f} times"
    assert any(line == "* You missed some news.\n" for line in idlers[0].lines)


def squawk():
    """One client says all that it can, and reconnects to say more."""
    ann = Bird("ann")
    began = time.monotonic()
    for _ in range(1000):
        Bird("bob", "127.0.0.1").quit("say squawk\n" * 95)
    seconds = time.monotonic() - began
    heard = ann.quit().count("* bob ")
    assert 30 <= heard <= 30 + seconds, f"{heard} pieces of chatter in {seconds:.1f} s"


def many_addresses():
    """The addresses that the server remembers shouldn't slow a line."""
    birds = [Bird(name) for name in NAMES[:10]]
    before = fastest_reply(birds, "say hello")
    for _ in range(5000):
        Bird("bob").quit()
    after = fastest_reply(birds, "say hello")
    assert after < 3 * before, f"remembered addresses slowed a reply {after / before:.1f} times"


for game in [play, keep_previews, pile_up, squawk, many_addresses]:
    command = [os.environ["PROGRAM"], "--listen", f"127.0.0.1:{PORT}"]
    server = subprocess.Popen(command, stdout=subprocess.PIPE)
    try:
        assert server.stdout.readline().startswith(b"listening on")
        game()
        server.terminate()
        assert server.wait(20) == 0
    finally:
        server.kill()
