#!/usr/bin/env python3
# Sends messages to the built program, $PROGRAM, as it stops. Only a real pipe can show that each is
# either written or refused.
import os
import pathlib
import resource
import signal
import subprocess
import sys
import threading
import time

sys.dont_write_bytecode = True
import tracer
from tracer import CALL

PROGRAM = os.environ["PROGRAM"]
LAST_WORDS = b"db error last words\n"
FSYNC, FDATASYNC = 74, 75


def log_of(folder):
    path = pathlib.Path(folder, "messages.log")
    return path.read_bytes() if path.exists() else b""


def wait_until(is_done):
    deadline = time.monotonic() + 30
    while not is_done():
        assert time.monotonic() < deadline, "it took too long"
        time.sleep(0.01)


def limit_size(pid, size):
    resource.prlimit(pid, resource.RLIMIT_FSIZE, (size, resource.RLIM_INFINITY))


def send(pipe, lines):
    """Returns how many lines the pipe took."""
    try:
        assert os.write(pipe, lines) == len(lines)
    except BrokenPipeError:
        return 0
    return lines.count(b"\n")


def check_all_written(folder, count, last_words):
    log = log_of(folder)
    assert log.endswith(f" stop received={count} written={count} dropped=0\n".encode()), log[-200:]
    assert log.count(LAST_WORDS) == last_words


def errors_during_the_backlog(folder):
    command = [PROGRAM, folder, "--reserve", "0"]
    with subprocess.Popen(command, stdin=subprocess.PIPE, stderr=subprocess.DEVNULL) as process:
        pipe = process.stdin.fileno()
        wait_until(lambda: log_of(folder))
        limit_size(process.pid, 4096)
        send(pipe, b"web warn slow\n" * 90_000)
        time.sleep(0.3)
        limit_size(process.pid, resource.RLIM_INFINITY)
        process.terminate()
        time.sleep(0.08)
        taken = send(pipe, LAST_WORDS * 100)
        assert process.wait(30) == 0
    check_all_written(folder, 90_000 + taken, taken)


def errors_during_slow_syncs(folder):
    reader, pipe = os.pipe()
    pid = tracer.start([PROGRAM, folder], stdin=reader)
    os.close(reader)
    taken = []

    def stop_and_send():
        wait_until(lambda: log_of(folder))
        time.sleep(0.6)
        os.kill(pid, signal.SIGTERM)
        for delay in (0.02, 0.2):
            time.sleep(delay)
            taken.append(send(pipe, LAST_WORDS))

    def slow_down(_thread, registers):
        if registers[CALL] in (FSYNC, FDATASYNC) and log_of(folder):
            time.sleep(0.3)

    sender = threading.Thread(target=stop_and_send)
    sender.start()
    assert tracer.follow(pid, slow_down) == 0
    sender.join()
    os.close(pipe)
    check_all_written(folder, sum(taken), sum(taken))


errors_during_the_backlog("backlog")
tracer.skip_script_unless_able()
errors_during_slow_syncs("slow")
