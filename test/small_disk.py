# small_disk.py FOLDER BYTES PROGRAM [ARGUMENT...]
#
# Runs a program as if FOLDER were a disk of this size, with no need to mount one. It traces the
# program, cuts a write short at the last free block, and fails the next with ENOSPC. The files are
# real, and the free space is worked out from their sizes at each call. It's for x86-64 Linux.
import ctypes
import errno
import os
import signal
import sys

BLOCK = 4096
CANNOT_TRACE = 77

TRACEME, GETREGS, SETREGS, SYSCALL, SETOPTIONS = 0, 12, 13, 24, 0x4200
MARK_CALLS, FOLLOW_THREADS, KILL_WITH_TRACER = 1, 8, 1 << 20
ALL_THREADS = 0x40000000
R10, RAX, RDX, RDI, CALL = 7, 10, 12, 14, 15  # positions in user_regs_struct
WRITE, FALLOCATE = 1, 285

ptrace = ctypes.CDLL(None).ptrace
ptrace.argtypes = [ctypes.c_long, ctypes.c_long, ctypes.c_void_p, ctypes.c_void_p]


def in_blocks(size):
    return -(-size // BLOCK) * BLOCK


def used_bytes(folder):
    paths = (os.path.join(top, name) for top, _, names in os.walk(folder) for name in names)
    return sum(in_blocks(os.path.getsize(path)) for path in paths)


def limit_call(thread, registers, folder, capacity):
    """Changes a call that's about to be made, and returns the registers to set after it."""
    if registers[CALL] not in (WRITE, FALLOCATE):
        return {}
    handle = f"/proc/{thread}/fd/{registers[RDI]}"
    if not os.readlink(handle).startswith(f"{folder}/"):
        return {}

    size = os.path.getsize(handle)
    largest = in_blocks(size) + max(capacity - used_bytes(folder), 0)
    if registers[CALL] == FALLOCATE:
        if registers[RDX] + registers[R10] <= largest:
            return {}
    elif size < largest:
        wanted = registers[RDX]
        registers[RDX] = min(wanted, largest - size)
        return {RDX: wanted}

    registers[CALL] = -1  # The kernel skips it.
    return {RAX: -errno.ENOSPC}


def run(folder, capacity, command):
    child = os.fork()
    if child == 0:
        if ptrace(TRACEME, 0, None, None) != 0:
            os._exit(CANNOT_TRACE)
        os.execv(command[0], command)

    _, status = os.waitpid(child, 0)
    if not os.WIFSTOPPED(status):
        return os.waitstatus_to_exitcode(status)
    ptrace(SETOPTIONS, child, None, MARK_CALLS | FOLLOW_THREADS | KILL_WITH_TRACER)
    ptrace(SYSCALL, child, None, None)

    registers, in_call = (ctypes.c_long * 27)(), {}
    while True:
        thread, status = os.waitpid(-1, ALL_THREADS)
        if not os.WIFSTOPPED(status):
            if thread == child:
                return os.waitstatus_to_exitcode(status)
            continue

        stop = os.WSTOPSIG(status)
        is_call = stop == signal.SIGTRAP | 0x80
        if is_call and ptrace(GETREGS, thread, None, registers) == 0:
            if thread in in_call:
                for position, value in in_call.pop(thread).items():
                    registers[position] = value
            else:
                in_call[thread] = limit_call(thread, registers, folder, capacity)
            ptrace(SETREGS, thread, None, registers)

        is_for_tracer = is_call or stop in (signal.SIGTRAP, signal.SIGSTOP)
        ptrace(SYSCALL, thread, None, 0 if is_for_tracer else stop)


if __name__ == "__main__":
    if os.uname().machine != "x86_64":
        sys.exit(CANNOT_TRACE)
    sys.exit(run(os.path.realpath(sys.argv[1]), int(sys.argv[2]), sys.argv[3:]))
