"""The helpers that the scripts in this folder share. Each script is a list of checks.

A record's payload is made from a number, and by default so is its sequence number: a station's
record n has `payload(n)`, and is sent as `sequence(n)`.
"""
import concurrent.futures
import contextlib
import os
import pathlib
import resource
import shutil
import signal
import socket
import struct
import subprocess
import sys
import tempfile
import threading
import time

PORT = int(os.environ["PORT"])
FEED_PORT = PORT + 1
MODULUS = 1 << 24
FIRST = MODULUS - 1000  # so that every long run wraps around


# Running checks

def run(checks):
    for check in checks:
        began = time.monotonic()
        check()
        print(f"{time.monotonic() - began:.1f} s: {check.__name__}", flush=True)


def skip_without_strace():
    if not shutil.which("strace"):
        pathlib.Path(os.environ["SKIP_FILE"]).write_text("strace is needed to slow the disk")
        sys.exit()


# The server

def command(folder, options, port):
    data = ["--data", folder] if folder else []
    common = f"--listen 127.0.0.1:{port} --feed-port {port + 1} --first-sequence {FIRST}"
    return [os.environ["PROGRAM"], *data, *common.split(), *options.split()]


@contextlib.contextmanager
def server(folder=None, options="", stop=signal.SIGTERM, gaps=0, port=PORT, disk=(), **settings):
    """Runs the server until the block ends, then sends it `stop`, and expects that many `gaps`.

    The process's `log` has the lines of its start, and all of them once it has been stopped. In
    between, call its `read_log`. Any other settings are for Popen.
    """
    def read_log():
        return os.pread(log.fileno(), os.fstat(log.fileno()).st_size, 0).decode()

    with tempfile.TemporaryFile("w+") as log:
        process = subprocess.Popen(
            [*disk, *command(folder, options, port)],
            stdout=subprocess.PIPE, stderr=log, **settings)
        try:
            assert process.stdout.readline() and process.stdout.readline(), "it didn't start"
            process.read_log, process.log = read_log, read_log()
            yield process
            if stop:
                process.send_signal(stop)
                exit_code = process.wait(30 if folder else 10)  # Saving may take a while.
                assert exit_code == (-stop if stop == signal.SIGKILL else 0)
        finally:
            process.kill()
            process.wait()
        process.log = read_log()
        assert process.log.count("gap in") == gaps, process.log[:2000]


def refusal(folder, options="", port=PORT):
    """Expects a start to fail, and returns its log."""
    result = subprocess.run(
        command(folder, options, port), capture_output=True, text=True, timeout=30)
    assert result.returncode == 1 and result.stdout == "", result
    return result.stderr


def slow_disk(ms, call="fsync"):
    """Returns what to put before a command so that it's held up that long before each such call."""
    delay = f"-e trace={call} -e inject={call}:delay_enter={ms * 1000}"
    return f"strace -D -f --seccomp-bpf -o /dev/null {delay}".split() if ms else []


def file_limit(count):
    return lambda: resource.setrlimit(resource.RLIMIT_NOFILE, (count, count))


def connect(port):
    return socket.create_connection(("127.0.0.1", port), timeout=60)


# The data folder

@contextlib.contextmanager
def new_folder():
    with tempfile.TemporaryDirectory(dir=".") as parent:
        yield pathlib.Path(parent, "not", "made")


def contents(folder):
    return {file.name: file.read_bytes() for file in folder.iterdir()}


# Feeds

def payload(number):
    return struct.pack(">Q", number) * 64


def records_of_a(numbers):
    return b"".join(b"IU A 00 BHZ D\n" + payload(number) for number in numbers)


def feed(records):
    """Feeds pairs of a station and a number, and returns once the server has taken them all."""
    with connect(FEED_PORT) as connection:
        with connection.makefile("wb", 1 << 16) as out:
            for station, number in records:
                out.write(f"IU {station} 00 BHZ D\n".encode() + payload(number))
        connection.shutdown(socket.SHUT_WR)
        assert connection.recv(100) == b""


def feed_and_sync(numbers):
    with connect(FEED_PORT) as connection:
        for at in range(0, len(numbers), 10_000):
            connection.sendall(records_of_a(numbers[at:at + 10_000]))
        connection.sendall(b"SYNC\n")
        assert connection.recv(100) == b"OK\n"


def feed_until_ok(data=b""):
    """A new feed's OK comes after the records of all the feeds that have closed."""
    with connect(FEED_PORT) as connection:
        connection.sendall(data + b"SYNC\n")
        assert connection.recv(100) == b"OK\n"


def send_and_close(data):
    with connect(FEED_PORT) as connection:
        connection.sendall(data)


def replies_to(data):
    """Sends on a new connection, closes only its sending side, and reads to the end."""
    with connect(FEED_PORT) as connection, connection.makefile("rb") as replies:
        connection.sendall(data)
        connection.shutdown(socket.SHUT_WR)
        return replies.read()


@contextlib.contextmanager
def flood(count=None):
    """Feeds that many records of IU F on one connection, or else goes on until the block ends.
    Its value is a function that says how many it has written."""
    def send():
        nonlocal written
        burst = b"".join(b"IU F 00 BHZ D\n" + payload(n) for n in range(2000))
        while written < count if count else not is_done.is_set():
            connection.sendall(burst)
            written += 2000
        connection.sendall(b"SYNC\n")
        assert connection.recv(100) == b"OK\n"

    is_done, written = threading.Event(), 0
    with connect(FEED_PORT) as connection, concurrent.futures.ThreadPoolExecutor() as pool:
        flooder = pool.submit(send)
        try:
            yield lambda: written
        finally:
            is_done.set()
        flooder.result()


# Clients

def subscribe(commands, half_close=False):
    with connect(PORT) as connection:
        replies = connection.makefile("rb")
        for at in range(0, len(commands), 1000):
            some = commands[at:at + 1000]
            connection.sendall("".join(command + "\r" for command in some).encode())
            assert replies.read(4 * len(some)) == b"OK\r\n" * len(some)
        connection.sendall(b"END\r")
        if half_close:
            connection.shutdown(socket.SHUT_WR)
        return replies


def sequence(number):
    return f"{(FIRST + number) % MODULUS:06X}"


def expect_packets(replies, numbers):
    for number in numbers:
        assert replies.read(520) == b"SL" + sequence(number).encode() + payload(number), number


def expect_fetch(start, numbers):
    with subscribe(["STATION A IU", f"FETCH {sequence(start)}"]) as replies:
        expect_packets(replies, numbers)
        assert replies.read() == b"END"


def catalog():
    with connect(PORT) as connection, connection.makefile("r") as replies:
        connection.sendall(b"CAT\rBYE\r")
        return replies.read().split()[1::2]


def expect_span(code, begin, end):
    with connect(PORT) as connection, connection.makefile("rb") as replies:
        connection.sendall(b"INFO STATIONS\rBYE\r")
        packets = replies.read()
    document = b"".join(packets[at + 72:at + 520] for at in range(0, len(packets), 520)).decode()
    span = f'begin_seq="{sequence(begin)}" end_seq="{sequence(end)}"'
    assert f'"{code}" network="IU" description="" {span}' in document, document
