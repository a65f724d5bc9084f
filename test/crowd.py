#!/usr/bin/env python3
"""Plays against the built server, over real sockets, with a crowded tree and as many birds
as it allows, and kills it as it keeps that tree."""
import contextlib
import ipaddress
import itertools
import os
import random
import re
import socket
import string
import subprocess
import tempfile
import threading
import time
from concurrent.futures import ThreadPoolExecutor

PORT = int(os.environ["PORT"])
MAX_BIRDS = 200
LOOSE_WEFTS = 117  # those of fill_tree's strands that have no wrap, and so suit straw
NAMES = [a + b for a in string.ascii_lowercase for b in string.ascii_lowercase][:MAX_BIRDS]
ADDRESSES = (str(ipaddress.ip_address("127.1.0.1") + n) for n in itertools.count())


class Bird:
    def __init__(self, name, address=None):
        """It has a loopback address to itself, unless it's given one."""
        source = (address or next(ADDRESSES), 0)
        self.socket = socket.create_connection(("127.0.0.1", PORT), 60, source)
        self.lines = self.socket.makefile("r", encoding="utf-8")
        self.greeting = self.ask(name)
        assert "Welcome" in self.greeting

    def ask(self, line):
        """Sends a line, and returns its reply without any news."""
        # `who` follows it, to mark where the reply ends.
        self.socket.sendall(f"{line}\nwho\n".encode())
        reply = ""
        for got in self.lines:
            if got.startswith("In the tree: "):
                self.company = got.count(",") + 1
                return reply
            if not got.startswith("* "):
                reply += got
        raise ConnectionError(f"the server hung up after {line!r}")

    def quit(self, first=""):
        """Sends some lines and leaves. Returns all that it was sent."""
        with self.socket, self.lines:
            self.socket.sendall(f"{first}quit\n".encode())
            return self.lines.read()


def fill_tree(birds):
    """Hangs warps from every branch, and weaves a short weft through each three of them."""
    strands = 0
    for twig, length, first in [("b", 7, 1), ("k", 7, 1), ("b", 8, 21), ("l", 8, 21)]:
        for left in range(first, first + 16, 4):
            bird = birds[strands]  # They take turns, since each bird's pace is limited.
            for column in range(left + 1, left + 4):
                reply = bird.ask(f"fetch start {twig}{column} s {length} done") + bird.ask("drop")
                strands += "holds" in reply
            for depth in range(1, length + 1):
                sides = "o u o" if depth % 2 else "u o u"
                line = f"fetch start {chr(ord(twig) + depth)}{left} e {sides} done"
                strands += "holds" in bird.ask(line) + bird.ask("drop")
    return strands


def play():
    birds = [Bird(name) for name in NAMES]
    assert birds[-1].company == MAX_BIRDS
    with socket.create_connection(("127.0.0.1", PORT), timeout=60) as extra:
        assert b"full" in extra.recv(1000)

    strands = fill_tree(birds)
    assert strands > 120, strands

    # Everyone sends the costliest lines at once. The first takes about 1,250 steps.
    shuttle = "fetch start s1 " + "e 15 back 15 " * 37 + "drop"
    lines = [shuttle, "say " + "a" * 500, "wind", "sing hen", "tug 2", "tree", "strands"]
    waits = []

    def pester(bird):
        for line in lines * 2:
            began = time.monotonic()
            assert bird.ask(line)
            waits.append(time.monotonic() - began)

    threads = [threading.Thread(target=pester, args=(bird,)) for bird in birds]
    for thread in threads:
        thread.start()
    for thread in threads:
        thread.join()
    assert len(waits) == MAX_BIRDS * len(lines) * 2
    print(f"{strands} strands, and the longest wait for a reply was {max(waits):.2f} s")


def fastest_reply(birds, line):
    """The best of many tries, which a busy machine hardly changes."""
    times = []
    for bird in birds * 10:
        began = time.monotonic()
        assert "out of breath" not in bird.ask(line)
        times.append(time.monotonic() - began)
    return min(times)


def hang_from_one_strand(birds):
    """Weaves a mat of 23 strands, which all fall with the first."""
    lines = ["fetch start k2 s 8 e n 7 e s 7 done"]
    lines += [f"fetch straw start {row}1 e o u o e 13 done" for row in "mno"]
    lines += [f"fetch start l{column} s o u o s 3 done" for column in range(6, 17) if column % 4]
    lines += [f"fetch start l{column} s o u o done" for column in (5, 8, 12, 16, 17)]
    lines += [f"fetch start {row}{column} e o u o done" for row in "pqr" for column in (8, 12)]
    for bird, line in zip(birds, lines):
        assert "holds" in bird.ask(line), line


def keep_previews():
    birds = [Bird(name, "127.0.0.1") for name in NAMES]
    hang_from_one_strand(birds)
    before = fastest_reply(birds[:10], "help")
    for bird in birds:
        assert "strand 23" in bird.ask("tug 1")
    after = fastest_reply(birds[:10], "help")
    assert after < 3 * before, f"previews slowed a reply {after / before:.1f} times"


def pile_up():
    """Most birds leave all that the server keeps for one: a blade, a preview and a full outbox.
    A line that goes to every bird should cost no more than it did."""
    talkers = [Bird(name) for name in NAMES[:40]]
    idlers = [Bird(name) for name in NAMES[40:]]
    hang_from_one_strand(talkers)
    before = fastest_reply(talkers[:10], "say hello")

    squares = [f"{row}{column}" for row in "efghi" for column in [*range(1, 17), *range(21, 37)]]
    for bird, square in zip(idlers, squares):
        assert f"Tip at {square}" in bird.ask(f"fetch start {square}")
        assert "strand 23" in bird.ask("tug 1")
        # It stops reading now, and the system mustn't hold its backlog for it.
        bird.socket.setsockopt(socket.SOL_SOCKET, socket.SO_RCVBUF, 32 << 10)

    for count in (25, 20):
        for bird in talkers[10:] * count:
            assert "You say" in bird.ask("say " + "a" * 500)
        # They come back from new addresses, since one hasn't the breath for it all.
        for at in range(10, 40):
            talkers[at].quit()
            talkers[at] = Bird(NAMES[at])

    after = fastest_reply(talkers[:10], "say hello")
    assert after < 1.5 * before, f"what piled up slowed a reply {after / before:.1f} times"
    assert any(line == "* You missed some news.\n" for line in idlers[0].lines)


def squawk():
    """One client says all that it can, and reconnects to say more."""
    ann = Bird("ann")
    began = time.monotonic()
    for _ in range(1000):
        Bird("bob", "127.0.0.1").quit("say squawk\n" * 95)
    seconds = time.monotonic() - began
    heard = ann.quit().count("* bob ")
    assert 30 <= heard <= 30 + seconds, f"{heard} pieces of chatter in {seconds:.1f} s"


def many_addresses():
    """The addresses that the server remembers shouldn't slow a line."""
    birds = [Bird(name) for name in NAMES[:10]]
    before = fastest_reply(birds, "say hello")
    for _ in range(5000):
        Bird("bob").quit()
    after = fastest_reply(birds, "say hello")
    assert after < 3 * before, f"remembered addresses slowed a reply {after / before:.1f} times"


def command(*options, port=PORT):
    return [os.environ["PROGRAM"], "--listen", f"127.0.0.1:{port}", *options]


@contextlib.contextmanager
def running(*options):
    server = subprocess.Popen(command(*options), stdout=subprocess.PIPE)
    try:
        assert server.stdout.readline().startswith(b"listening on")
        yield server
    finally:
        server.kill()
        server.wait()


def stop(server):
    server.terminate()
    assert server.wait(20) == 0


class Weaver:
    """Weaves and pulls one short strand after another, and remembers what it was told."""

    def __init__(self, name, twig):
        self.name, self.twig = name, twig
        self.strand, self.is_waiting, self.numbers, self.waits = None, False, [], []

    def come_back(self):
        self.bird = Bird(self.name)
        found = re.search(r"Still up: your strand (\d+)\.", self.bird.greeting)
        strand = found and int(found[1])
        if strand != self.strand:
            # Only the change that it hadn't yet heard of can make a difference.
            assert self.is_waiting and None in (strand, self.strand), (strand, self.strand)
            self.numbers += [strand] if strand else []
        self.strand, self.is_waiting = strand, False

    def work(self, turns):
        with contextlib.suppress(ConnectionError):
            for _ in range(turns):
                self.is_waiting, began = True, time.monotonic()
                if self.strand:
                    assert "You pull out" in self.bird.ask(f"pull {self.strand}")
                    self.strand = None
                else:
                    reply = self.bird.ask(f"fetch start {self.twig} n done")
                    self.strand = int(re.search(r"Strand (\d+) holds", reply)[1])
                    self.numbers.append(self.strand)
                self.is_waiting = False
                self.waits.append(time.monotonic() - began)


def keep_overnight(folder):
    """Fills the tree, and kills the server again and again while birds weave and pull."""
    with running("--data", folder) as server:
        birds = [Bird(name) for name in NAMES]
        fill_tree(birds)
        picture = birds[0].ask("tree")
        stop(server)

    twigs = [f"b{column}" for column in set(range(1, 37)) - {4, 10, 15, 18, 19, 22, 28, 33}]
    weavers = [Weaver(name, twig) for name, twig in zip(NAMES[::-1], twigs)]
    for is_last in [False] * 12 + [True]:
        with running("--data", folder) as server, ThreadPoolExecutor(MAX_BIRDS) as pool:
            others = [Bird(name) for name in NAMES[: -len(weavers)]]
            # Row a is where the weavers work.
            assert others[0].ask("tree").splitlines()[4:] == picture.splitlines()[4:]
            for weaver in weavers:
                weaver.come_back()
            jobs = [pool.submit(weaver.work, 40) for weaver in weavers]
            if is_last:
                jobs += [pool.submit(bird.ask, "look") for bird in others]
            else:
                time.sleep(random.uniform(0, 0.2))
                server.kill()
            for job in jobs:
                job.result()
            if is_last:
                assert not any(weaver.is_waiting for weaver in weavers)
                assert_refused(folder, "another server")
                assert others[0].ask("look")
                stop(server)

    numbers = [number for weaver in weavers for number in weaver.numbers]
    assert len(numbers) == len(set(numbers))
    size = os.path.getsize(f"{folder}/tree")
    assert os.listdir(folder) == ["tree"] and size < 64 << 10, (os.listdir(folder), size)
    waits = [wait for weaver in weavers for wait in weaver.waits]
    print(f"{len(waits)} changes to {size} bytes, and the longest wait was {max(waits):.2f} s")

    with open(f"{folder}/tree", "w") as file:
        file.write("not a tree")
    for _ in range(2):
        assert_refused(folder, "damaged")
    assert_refused(f"{folder}/tree", "can't keep the tree")


def ask_together(birds, lines):
    with ThreadPoolExecutor(MAX_BIRDS) as pool:
        return list(pool.map(Bird.ask, birds, lines))


def renew_together(birds):
    """Every bird sends the longest line of renewals at once."""
    lines = [f"fetch renew {1 + at % 9} " * 36 for at in range(MAX_BIRDS)]
    began = time.monotonic()
    replies = ask_together(birds, lines)
    print(f"{36 * MAX_BIRDS} renewals took {time.monotonic() - began:.2f} s")
    assert all(reply.count("is renewed: green for 20 min.") == 36 for reply in replies)


def refuse_neighbors_straw(birds):
    """Each bird tries straw on a different strand, which isn't its own."""
    replies = ask_together(birds, [f"fetch straw renew {1 + at}" for at in range(MAX_BIRDS)])
    refused = sum("would dry sooner" in reply for reply in replies)
    assert refused == LOOSE_WEFTS, refused


def renew_own_with_straw(weavers):
    """Each weaver tries straw on all of its own strands."""

    def count_renewed(bird):
        found = re.search(r"Still up: your strands? (.*)\.", bird.greeting)
        numbers = found[1].split(", ") if found else []
        return sum("is renewed: dry." in bird.ask(f"fetch straw renew {it}") for it in numbers)

    with ThreadPoolExecutor(MAX_BIRDS) as pool:
        renewed = sum(pool.map(count_renewed, weavers))
    assert renewed == LOOSE_WEFTS, renewed


def with_loose_wefts_dry(picture):
    """A weft is drawn with `-` while it's green, and `~` once it's dry. One that's wrapped stays
    green: it runs on from its `@`, with a `|` wherever a warp is on top."""
    wrapped_weft = r"@-[-|]+"
    return re.sub(f"({wrapped_weft})|-", lambda found: found[1] or "~", picture)


def keep_renewals(folder):
    """Renews a full tree, as neighbors and then as its weavers, and kills the server."""
    with running("--data", folder):
        weavers = [Bird(f"old{name}") for name in NAMES]
        fill_tree(weavers)
        green = weavers[0].ask("tree")
        for weaver in weavers:
            weaver.quit()

        neighbors = [Bird(name) for name in NAMES]
        for game in [renew_together, refuse_neighbors_straw]:
            game(neighbors)
            assert neighbors[0].ask("tree") == green
        for neighbor in neighbors:
            neighbor.quit()

        weavers = [Bird(f"old{name}") for name in NAMES]
        renew_own_with_straw(weavers)
        dry = weavers[0].ask("tree")
        assert dry == with_loose_wefts_dry(green)

    with running("--data", folder) as server:
        assert Bird("ann").ask("tree") == dry
        stop(server)


def assert_refused(folder, why):
    second = command("--data", folder, port=PORT + 1)
    outcome = subprocess.run(second, capture_output=True, text=True, timeout=20)
    assert outcome.returncode == 1 and not outcome.stdout and why in outcome.stderr, outcome


for game in [play, keep_previews, pile_up, squawk, many_addresses]:
    with running() as server:
        game()
        stop(server)
assert not os.listdir(), "a server without --data wrote something"

with tempfile.TemporaryDirectory(dir=".") as top:
    with running("--data", f"{top}/busy") as server:
        play()
        stop(server)
    keep_overnight(f"{top}/not/yet/made")
    keep_renewals(f"{top}/renewed")
