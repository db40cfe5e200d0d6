# What several of the scripts need.
import resource
import time


def wait_until(is_done):
    deadline = time.monotonic() + 30
    while not is_done():
        assert time.monotonic() < deadline, "it took too long"
        time.sleep(0.01)


def limit_size(pid, size):
    """Limits the size of a process's files. The kernel cuts a write short there, as on a full disk."""
    resource.prlimit(pid, resource.RLIMIT_FSIZE, (size, resource.RLIM_INFINITY))
