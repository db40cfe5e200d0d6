# Runs a program under ptrace, so that a test can act at each of its system calls, or change one.
# It's for x86-64 Linux.
import ctypes
import os
import signal
import sys

CANNOT_TRACE = 77

TRACEME, GETREGS, SETREGS, SYSCALL, SETOPTIONS = 0, 12, 13, 24, 0x4200
MARK_CALLS, FOLLOW_THREADS, KILL_WITH_TRACER = 1, 8, 1 << 20
ALL_THREADS = 0x40000000
R10, RAX, RDX, RDI, CALL = 7, 10, 12, 14, 15  # positions in user_regs_struct

ptrace = ctypes.CDLL(None).ptrace
ptrace.argtypes = [ctypes.c_long, ctypes.c_long, ctypes.c_void_p, ctypes.c_void_p]


def start(command, stdin=0):
    """Returns the program's process id. It does nothing until `follow` is called."""
    child = os.fork()
    if child == 0:
        if os.uname().machine != "x86_64" or ptrace(TRACEME, 0, None, None) != 0:
            os._exit(CANNOT_TRACE)
        os.dup2(stdin, 0)
        os.execv(command[0], command)
    return child


def follow(child, before_call):
    """Returns the exit code. `before_call(thread, registers)` may change a call that's about to be
    made, and may return the registers to set after it."""
    _, status = os.waitpid(child, 0)
    if not os.WIFSTOPPED(status):
        return os.waitstatus_to_exitcode(status)
    ptrace(SETOPTIONS, child, None, MARK_CALLS | FOLLOW_THREADS | KILL_WITH_TRACER)
    ptrace(SYSCALL, child, None, None)

    registers, in_call = (ctypes.c_long * 27)(), {}
    while True:
        thread, status = os.waitpid(-1, ALL_THREADS)
        if not os.WIFSTOPPED(status):
            if thread == child:
                return os.waitstatus_to_exitcode(status)
            continue

        stop = os.WSTOPSIG(status)
        is_call = stop == signal.SIGTRAP | 0x80
        if is_call and ptrace(GETREGS, thread, None, registers) == 0:
            if thread in in_call:
                for position, value in in_call.pop(thread).items():
                    registers[position] = value
            else:
                in_call[thread] = before_call(thread, registers) or {}
            ptrace(SETREGS, thread, None, registers)

        is_for_tracer = is_call or stop in (signal.SIGTRAP, signal.SIGSTOP)
        ptrace(SYSCALL, thread, None, 0 if is_for_tracer else stop)


def skip_script_unless_able():
    if follow(start([sys.executable, "-c", ""]), lambda *_: None) == CANNOT_TRACE:
        with open(os.environ["SKIP_FILE"], "w") as reason:
            reason.write("it needs ptrace, on x86-64")
        sys.exit()
