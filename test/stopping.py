#!/usr/bin/env python3
# Sends messages to the built program, $PROGRAM, as it stops. Only a real pipe can show that each is
# either written or refused.
import errno
import itertools
import os
import pathlib
import resource
import signal
import subprocess
import sys
import threading
import time

sys.dont_write_bytecode = True
import tracer
from helpers import limit_size, wait_until
from tracer import CALL

PROGRAM = os.environ["PROGRAM"]
LAST_WORDS = b"db error last words\n"
READ, WRITE, FSYNC, FDATASYNC, EPOLL_WAIT = 0, 1, 74, 75, 232

CLOSING_CALLS = {233, 3}  # epoll_ctl and close


def log_of(folder):
    path = pathlib.Path(folder, "messages.log")
    return path.read_bytes() if path.exists() else b""


def send(pipe, lines):
    """Returns how many lines the pipe took."""
    try:
        assert os.write(pipe, lines) == len(lines)
    except BrokenPipeError:
        return 0
    return lines.count(b"\n")


def check_all_written(folder, count, last_words):
    log = log_of(folder)
    assert log.endswith(f" stop received={count} written={count} dropped=0\n".encode()), log[-200:]
    assert log.count(LAST_WORDS) == last_words


def errors_during_the_backlog(folder):
    command = [PROGRAM, folder, "--reserve", "0"]
    with subprocess.Popen(command, stdin=subprocess.PIPE, stderr=subprocess.DEVNULL) as process:
        pipe = process.stdin.fileno()
        wait_until(lambda: log_of(folder))
        limit_size(process.pid, 4096)
        send(pipe, b"web warn slow\n" * 90_000)
        time.sleep(0.3)
        limit_size(process.pid, resource.RLIM_INFINITY)
        process.terminate()
        time.sleep(0.08)
        taken = send(pipe, LAST_WORDS * 100)
        assert process.wait(30) == 0
    check_all_written(folder, 90_000 + taken, taken)


def errors_during_slow_syncs(folder):
    reader, pipe = os.pipe()
    pid = tracer.start([PROGRAM, folder], stdin=reader)
    os.close(reader)
    taken = []

    def stop_and_send():
        wait_until(lambda: log_of(folder))
        time.sleep(0.6)
        os.kill(pid, signal.SIGTERM)
        for delay in (0.02, 0.2):
            time.sleep(delay)
            taken.append(send(pipe, LAST_WORDS))

    def slow_down(_thread, registers):
        if registers[CALL] in (FSYNC, FDATASYNC) and log_of(folder):
            time.sleep(0.3)

    sender = threading.Thread(target=stop_and_send)
    sender.start()
    assert tracer.follow(pid, slow_down) == 0
    sender.join()
    os.close(pipe)
    check_all_written(folder, sum(taken), sum(taken))


class Stop:
    """A run on a named pipe. As it stops, a new sender comes just after one of its reads, writes,
    syncs or waits, which `turn` counts. An outage ends then, or before the last writes."""

    def __init__(self, folder, ending, is_in_outage, turn):
        self.folder, self.ending, self.is_in_outage, self.turn = folder, ending, is_in_outage, turn
        self.calls = None  # from when it's told to stop
        self.calls_before_closing = []  # from when the new sender came
        self.taken = None

        os.mkfifo(f"{folder}.in")
        reader = os.open(f"{folder}.in", os.O_RDONLY | os.O_NONBLOCK)
        self.pipe = open(f"{folder}.in", "wb", buffering=0)
        os.set_blocking(reader, True)
        self.pid = tracer.start([PROGRAM, folder, "--reserve", "0", "--linger", "20ms"], reader)
        os.close(reader)
        with self.pipe:
            assert tracer.follow(self.pid, self.before_call) == 0

    def before_call(self, thread, registers):
        if thread != self.pid:
            return
        if self.calls is None:
            if registers[CALL] == EPOLL_WAIT and log_of(self.folder):
                self.end_run()
            return

        slow_calls = sum(call in (READ, WRITE, FSYNC, FDATASYNC, EPOLL_WAIT) for call in self.calls)
        if self.taken is None and slow_calls == self.turn:
            self.send_late()
        if not self.has_input_open():
            limit_size(self.pid, resource.RLIM_INFINITY)
        elif self.taken:
            self.calls_before_closing.append(registers[CALL])
        self.calls.append(registers[CALL])

    def has_input_open(self):
        handles = pathlib.Path(f"/proc/{self.pid}/fd").iterdir()
        return os.path.realpath(f"{self.folder}.in") in map(os.path.realpath, handles)

    def end_run(self):
        self.calls = []
        if self.is_in_outage:
            limit_size(self.pid, 0)
        self.pipe.write(b"web info waiting\n")
        if self.ending == "signal":
            os.kill(self.pid, signal.SIGTERM)
        else:
            self.pipe.close()

    def send_late(self):
        limit_size(self.pid, resource.RLIM_INFINITY)
        try:
            pipe = os.open(f"{self.folder}.in", os.O_WRONLY | os.O_NONBLOCK)
        except OSError as refusal:
            assert refusal.errno == errno.ENXIO
            self.taken = 0
        else:
            self.taken = send(pipe, LAST_WORDS)
            os.close(pipe)


def an_error_at_each_point_of_a_stop(ending, is_in_outage):
    """It's written or refused, unless the writer has nothing left to do but close the pipe."""
    for turn in itertools.count():
        stop = Stop(f"{ending}-{is_in_outage}-{turn}", ending, is_in_outage, turn)
        if stop.taken == 0:
            return check_all_written(stop.folder, 1, 0)
        written = 0 if set(stop.calls_before_closing) <= CLOSING_CALLS else 1
        check_all_written(stop.folder, 1 + written, written)


errors_during_the_backlog("backlog")
tracer.skip_script_unless_able()
errors_during_slow_syncs("slow")
for ending, is_in_outage in itertools.product(("signal", "end"), (False, True)):
    an_error_at_each_point_of_a_stop(ending, is_in_outage)
