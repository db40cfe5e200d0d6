#!/usr/bin/env python3
# Runs the built program, $PROGRAM, out of space, and watches it spend its reserve and rebuild it.
import os
import pathlib
import subprocess
import sys

sys.dont_write_bytecode = True
import small_disk
import tracer
from helpers import wait_until
from small_disk import BLOCK

CAPACITY = 1 << 20
RESERVE = 16 * BLOCK


def on_small_disk(disk, *command, capacity=CAPACITY):
    return [sys.executable, small_disk.__file__, disk, str(capacity), *command]


class Writer:
    """The program, on a disk that something else has filled since it started."""

    def __init__(self, disk):
        self.disk = disk
        os.mkdir(disk)
        options = ["--reserve", str(RESERVE), "--buffer", "256K", "--linger", "0s"]
        command = on_small_disk(disk, os.environ["PROGRAM"], f"{disk}/logs", *options)
        self.process = subprocess.Popen(command, stdin=subprocess.PIPE)
        wait_until(lambda: os.path.exists(f"{disk}/logs/reserve") and self.reserve() == RESERVE)
        with open(f"{disk}/hog", "wb") as hog:
            hog.truncate(CAPACITY - small_disk.used_bytes(disk))

    def send(self, tags, count=1):
        self.process.stdin.write(f"{tags} {'x' * 1000}\n".encode() * count)
        self.process.stdin.flush()

    def finish(self):
        self.process.stdin.close()
        return self.process.wait(30)

    def reserve(self):
        return os.path.getsize(f"{self.disk}/logs/reserve")

    def lines(self, part=""):
        """Returns the whole lines that have this part, without their times."""
        with open(f"{self.disk}/logs/messages.log") as log:
            lines = log.read().split("\n")[:-1]
        assert all(line.count("x") in (0, 1000) for line in lines), "a line is torn"
        return [line.split(" ", 1)[1] for line in lines if part in line]

    def numbers(self, tags):
        return [int(line.split()[0]) for line in self.lines(f" {tags} x")]


def errors_get_through_and_the_reserve_comes_back():
    writer = Writer("recovers")
    writer.send("web debug", 500)
    writer.send("api error", 10)
    wait_until(lambda: len(writer.numbers("api error")) == 10)

    # The flood only got the rest of the log's first block.
    assert writer.numbers("web debug") == [1, 2, 3] and not writer.lines("! lost")
    wait_until(lambda: writer.reserve() == RESERVE - 3 * BLOCK)

    os.truncate("recovers/hog", 0)
    wait_until(lambda: 500 in writer.numbers("web debug"))
    assert writer.reserve() == RESERVE
    assert os.stat("recovers/logs/reserve").st_blocks * 512 >= RESERVE

    kept = writer.numbers("web debug")
    lost = 500 - len(kept)
    assert kept == [1, 2, 3, *range(4 + lost, 501)]
    [summary] = writer.lines("! lost")
    assert summary.startswith(f"! lost service=web severity=debug messages={lost} "), summary
    assert writer.finish() == 1
    assert writer.lines()[-1] == f"! stop received=510 written={510 - lost} dropped={lost}"


def the_last_writes_are_fair_and_take_half():
    writer = Writer("ends")
    writer.send("loud info", 100)
    writer.send("calm info", 5)
    writer.send("calm debug")
    assert writer.finish() == 1
    assert writer.numbers("calm info") == [101, 102, 103, 104, 105]
    assert writer.numbers("loud info") == list(range(1, 31))
    assert writer.reserve() == RESERVE // 2
    assert sorted(line.split(" bytes=")[0] for line in writer.lines("! lost")) == [
        "! lost service=calm severity=debug messages=1",
        "! lost service=loud severity=info messages=70",
    ]
    assert writer.lines()[-1] == "! stop received=106 written=35 dropped=71"


def errors_leave_a_quarter_for_the_records():
    writer = Writer("errors")
    writer.send("api error", 100)
    assert writer.finish() == 1
    assert writer.numbers("api error") == list(range(1, 52))
    assert writer.reserve() == RESERVE // 4
    assert writer.lines()[-1] == "! stop received=100 written=51 dropped=49"


def a_storm_leaves_room_for_a_quiet_service():
    writer = Writer("storm")
    writer.send("web error", 100)
    for count in range(1, 11):
        writer.send("db error")
        wait_until(lambda: len(writer.numbers("db error")) == count)

    # That's the rest of the log's first block, and half of the twelve blocks that are for errors.
    assert writer.numbers("web error") == list(range(1, 27))
    os.truncate("storm/hog", 0)
    assert writer.finish() == 0
    assert writer.numbers("web error") == list(range(1, 101)) and writer.reserve() == RESERVE


def a_restart_with_keep_frees_the_disk():
    capacity, reserve, logs = 10 << 20, 4 << 20, pathlib.Path("filled/logs")
    hits = b"web debug GET /some/page 200\n" * 110_000
    subprocess.run([os.environ["PROGRAM"], logs], input=hits, check=True)

    # This is how a run leaves it that's killed as it fills the disk.
    os.truncate(logs / "messages.log", capacity - reserve)
    os.remove(logs / "stopped")
    count = (logs / "messages.log").read_text().count("\n") - 1

    command = on_small_disk("filled", os.environ["PROGRAM"], logs, "--keep", "1M", capacity=capacity)
    with subprocess.Popen(command, stdin=subprocess.PIPE, bufsize=0) as process:
        process.stdin.write(b"db info later\n")
        wait_until(lambda: subprocess.call(["grep", "-qs", "later", logs / "messages.log"]) == 0)
        lines = [line.split()[1:] for line in (logs / "messages.log").read_text().splitlines()]
        assert [line[1] for line in lines] == ["gap", "start", "expired", "db"], lines
        assert lines[2][2:4] == ["file=messages.000001.log", f"messages={count}"]
        assert sorted(os.listdir(logs)) == ["messages.log", "reserve", "used"]
        assert os.path.getsize(logs / "reserve") == reserve
    assert process.returncode == 0


def keep_frees_the_disk_after_many_restarts_on_it():
    logs = pathlib.Path("restarted/logs")

    def run(lines, *options):
        command = on_small_disk("restarted", os.environ["PROGRAM"], logs, *options, capacity=10 << 20)
        return subprocess.run(command, input=lines, stderr=subprocess.DEVNULL).returncode

    os.mkdir("restarted")
    codes = [run(b"web error timeout\n" * 250_000, "--linger", "0s") for _ in range(20)]
    count = (logs / "messages.log").read_text().count(" web error ")
    assert run(b"db error x\n", "--keep", "1M") == 0

    lines = [line.split()[1:] for line in (logs / "messages.log").read_text().splitlines()]
    gap = ["gap"] if codes[-1] == 3 else []
    assert [line[1] for line in lines] == [*gap, "start", "expired", "db", "stop"], lines
    assert lines[-3][2:4] == ["file=messages.000001.log", f"messages={count}"]
    assert sorted(os.listdir(logs)) == ["messages.log", "reserve", "stopped", "used"]
    assert os.path.getsize(logs / "reserve") == 4 << 20


tracer.skip_script_unless_able()
errors_get_through_and_the_reserve_comes_back()
the_last_writes_are_fair_and_take_half()
errors_leave_a_quarter_for_the_records()
a_storm_leaves_room_for_a_quiet_service()
a_restart_with_keep_frees_the_disk()
keep_frees_the_disk_after_many_restarts_on_it()
