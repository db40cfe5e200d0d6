#!/usr/bin/env python3
# Runs the built program, $PROGRAM, through real short writes and real kills. A limit on the size of
# its files stands in for the full disk, since the kernel cuts a write short there in the same way.
import collections
import fcntl
import glob
import os
import re
import resource
import subprocess
import sys
import threading
import time

sys.dont_write_bytecode = True
from helpers import limit_size

PROGRAM = os.environ["PROGRAM"]
STAMP = r"\d{4}-\d\d-\d\dT\d\d:\d\d:\d\d\.\d{3}Z"


def start(folder, *options, **streams):
    return subprocess.Popen([PROGRAM, folder, *options], stdin=subprocess.PIPE, **streams)


def message(number, services):
    if number % 1000 == 0:
        return f"quiet {'error' if number % 2000 == 0 else 'debug'} event {number}."
    return f"noisy{number % services} debug request {number} was served."


def read_log(folder):
    with open(f"{folder}/messages.log") as log:
        text = log.read()
    assert text.endswith("\n")
    whole = re.compile(rf"{STAMP} (\d+ \S+ \w+ [a-z ]+\d+[a-z ]*\.|! (start|stop .*|gap .*|lost .*))")
    lines = text.splitlines()
    for line in lines:
        assert whole.fullmatch(line), line
    return [line.split(" ", 1)[1] for line in lines]


def flood_during_outage(folder, count, services, *options):
    """Returns how many messages were lost, for each service and severity. None is the others."""
    process = start(folder, "--reserve", "64K", "--linger", "60s", *options)
    limit_size(process.pid, 100_003)
    sent = [message(number, services) for number in range(1, count + 1)]
    process.stdin.write("".join(f"{line}\n" for line in sent).encode())
    process.stdin.flush()
    limit_size(process.pid, resource.RLIM_INFINITY)
    process.stdin.close()
    assert process.wait() == 1

    lines = read_log(folder)
    written, reported = set(), collections.Counter()
    for line in lines:
        if summary := re.match(r"! lost (?:service=(\S+)|others) severity=(\w+) messages=(\d+)", line):
            reported[summary[1], summary[2]] += int(summary[3])
        elif not line.startswith("!"):
            number, text = line.split(" ", 1)
            assert text == sent[int(number) - 1] and int(number) not in written, line
            written.add(int(number))

    missing = (tuple(line.split()[:2]) for at, line in enumerate(sent, 1) if at not in written)
    accounts = (tags if tags in reported else (None, tags[1]) for tags in missing)
    assert reported == collections.Counter(accounts)
    dropped = count - len(written)
    assert lines[-1] == f"! stop received={count} written={len(written)} dropped={dropped}"
    return reported


def kills(folder, count):
    burst = "".join(f"{message(number, 5)}\n" for number in range(1, 20_000)).encode()
    for turn in range(count):
        process = start(folder)
        process.stdin.write(burst)
        process.stdin.flush()
        time.sleep(turn / 1000)
        process.kill()
        process.wait()

    subprocess.run([PROGRAM, folder], input=b"", check=True)
    records = [line.split()[1] for line in read_log(folder) if line.startswith("!")]
    assert records == ["start"] + ["gap", "start"] * count + ["stop"], records


def rotations(folder, count):
    flood = f'yes "a info x" | head -n {count} | "$PROGRAM" {folder} --buffer 64K --reserve 64K'
    process, log, turn = subprocess.Popen(flood, shell=True), f"{folder}/messages.log", 0
    while process.poll() is None:
        if os.path.exists(log) and os.path.getsize(log) > 0:
            os.rename(log, f"{log}.{turn}")
            turn += 1
        time.sleep(0.002)

    assert process.returncode == 0
    lines = (line for name in glob.glob(f"{log}*") for line in open(name))
    numbers = [int(line.split()[1]) for line in lines if " ! " not in line]
    assert sorted(numbers) == list(range(1, count + 1))


def late_sender(folder):
    """Once the writer has stopped reading, a sender gets an error, and isn't led to think that its
    message was taken. The last records are too many for the pipe, which keeps the writer alive."""
    process = start(folder, "--linger", "0s", stderr=subprocess.PIPE, bufsize=0)
    limit_size(process.pid, 0)
    process.stdin.write("".join(f"s{number:0250} info x\n" for number in range(20_000)).encode())
    process.terminate()
    assert any(b"couldn't take these records" in line for line in process.stderr)
    try:
        process.stdin.write(b"a error too late\n")
        raise AssertionError("the pipe took a message that nobody will read")
    except BrokenPipeError:
        pass
    finally:
        process.stderr.read()
    assert process.wait() == 3


def stalled_stderr(folder):
    """Whatever collects standard error may be stuck on the same full disk."""
    collector, stderr = os.pipe()
    os.write(stderr, b"x" * fcntl.fcntl(stderr, fcntl.F_GETPIPE_SZ))
    process = start(folder, "--buffer", "64K", stderr=stderr)
    limit_size(process.pid, 100_003)
    watchdog = threading.Timer(30, process.kill)
    watchdog.start()
    process.stdin.write(b"a debug request 1.\n" * 100_000)
    process.stdin.flush()
    limit_size(process.pid, resource.RLIM_INFINITY)
    process.stdin.close()
    assert process.wait() == 1
    assert read_log(folder)[-1].startswith("! stop received=100000 ")
    watchdog.cancel()
    os.close(collector)
    os.close(stderr)


def endless_line(folder, size):
    subprocess.run([PROGRAM, folder], input=b"api error " + b"x" * size, check=True)
    with open(f"{folder}/messages.log", "rb") as log:
        assert log.read().count(b"x") == size


lost = flood_during_outage("few", 1_000_000, services=5)
assert all(service.startswith("noisy") for service, _ in lost), lost
lost = flood_during_outage("many", 300_000, services=300_000)
assert all(severity == "debug" for _, severity in lost)
assert len(lost) == 501 and list(lost)[-1] == (None, "debug")
lost = flood_during_outage("protected", 400_000, 5, "--protect", "noisy3", "--protect", "quiet")
assert {service for service, _ in lost} == {"noisy0", "noisy1", "noisy2", "noisy4"}, lost
kills("killed", 15)
rotations("rotated", 500_000)
late_sender("late")
stalled_stderr("stalled")
endless_line("long", 50 << 20)
