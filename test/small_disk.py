# small_disk.py FOLDER BYTES PROGRAM [ARGUMENT...]
#
# Runs a program as if FOLDER were a disk of this size, with no need to mount one. It traces the
# program, cuts a write short at the last free block, and fails the next with ENOSPC. The files are
# real, and the free space is worked out from their sizes at each call. It's for x86-64 Linux.
import errno
import os
import sys

sys.dont_write_bytecode = True
import tracer
from tracer import CALL, R10, RAX, RDI, RDX

BLOCK = 4096
WRITE, FALLOCATE = 1, 285


def in_blocks(size):
    return -(-size // BLOCK) * BLOCK


def used_bytes(folder):
    paths = (os.path.join(top, name) for top, _, names in os.walk(folder) for name in names)
    return sum(in_blocks(os.path.getsize(path)) for path in paths)


def limit_call(thread, registers, folder, capacity):
    """Changes a call that's about to be made, and returns the registers to set after it."""
    if registers[CALL] not in (WRITE, FALLOCATE):
        return {}
    handle = f"/proc/{thread}/fd/{registers[RDI]}"
    if not os.readlink(handle).startswith(f"{folder}/"):
        return {}

    size = os.path.getsize(handle)
    largest = in_blocks(size) + max(capacity - used_bytes(folder), 0)
    if registers[CALL] == FALLOCATE:
        if registers[RDX] + registers[R10] <= largest:
            return {}
    elif size < largest:
        wanted = registers[RDX]
        registers[RDX] = min(wanted, largest - size)
        return {RDX: wanted}

    registers[CALL] = -1  # The kernel skips it.
    return {RAX: -errno.ENOSPC}


def run(folder, capacity, command):
    return tracer.follow(tracer.start(command), lambda *call: limit_call(*call, folder, capacity))


if __name__ == "__main__":
    sys.exit(run(os.path.realpath(sys.argv[1]), int(sys.argv[2]), sys.argv[3:]))
