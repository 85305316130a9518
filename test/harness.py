"""The helpers that the scripts in this folder share. Each script is a list of checks.

A record's payload is made from a number, and by default so is its sequence number: a station's
record n has `payload(n)`, and is sent as `sequence(n)`.
"""
import concurrent.futures
import contextlib
import os
import pathlib
import resource
import shutil
import signal
import socket
import struct
import subprocess
import tempfile
import threading
import time
import xml.etree.ElementTree as xml

PORT = int(os.environ["PORT"])
FEED_PORT = PORT + 1
MODULUS = 1 << 24
FIRST = MODULUS - 1000  # so that every long run wraps around


# Running checks

def run(checks, needing_strace=()):
    """Without strace, this runs the other checks, and then reports which ones it skipped."""
    has_strace = shutil.which("strace")
    for check in [*checks, *needing_strace] if has_strace else checks:
        began = time.monotonic()
        check()
        print(f"{time.monotonic() - began:.1f} s: {check.__name__}", flush=True)

    if needing_strace and not has_strace:
        names = ", ".join(check.__name__ for check in needing_strace)
        pathlib.Path(os.environ["SKIP_FILE"]).write_text(f"strace is needed for {names}")


# The server

def command_line(folder, options, port):
    data = ["--data", folder] if folder else []
    ports = ["--listen", f"127.0.0.1:{port}", "--feed-port", str(port + 1)]
    first = [] if "--first-sequence" in options else ["--first-sequence", str(FIRST)]
    return [os.environ["PROGRAM"], *data, *ports, *first, *options.split()]


@contextlib.contextmanager
def server(folder=None, options="", stop=signal.SIGTERM, gaps=0, port=PORT, disk=(), **settings):
    """Runs the server until the block ends, then sends it `stop`, and expects that many `gaps`.

    The process's `log` has the lines of its start, and all of them once it has been stopped. In
    between, call its `read_log`. Any other settings are for Popen.
    """
    def read_log():
        return os.pread(log.fileno(), os.fstat(log.fileno()).st_size, 0).decode()

    with tempfile.TemporaryFile("w+") as log:
        process = subprocess.Popen(
            [*disk, *command_line(folder, options, port)],
            stdout=subprocess.PIPE, stderr=log, **settings)
        try:
            assert process.stdout.readline() and process.stdout.readline(), "it didn't start"
            process.read_log, process.log = read_log, read_log()
            yield process
            if stop:
                process.send_signal(stop)
                exit_code = process.wait(30 if folder else 10)  # Saving may take a while.
                assert exit_code == (-stop if stop == signal.SIGKILL else 0)
        finally:
            process.kill()
            process.wait()
        process.log = read_log()
        assert process.log.count("gap in") == gaps, process.log[:2000]


def run_to_exit(folder, options="", port=PORT):
    return subprocess.run(
        command_line(folder, options, port), capture_output=True, text=True, timeout=30)


def refusal(folder, options="", port=PORT, exit_code=1):
    """Expects a start to fail before it listens, and returns its log."""
    result = run_to_exit(folder, options, port)
    assert result.returncode == exit_code and result.stdout == "", result
    return result.stderr


def slow_disk(ms, call="fsync"):
    """Returns what to put before a command so that it's held up that long before each such call."""
    delay = f"-e trace={call} -e inject={call}:delay_enter={ms * 1000}"
    return f"strace -D -f --seccomp-bpf -o /dev/null {delay}".split() if ms else []


def file_limit(count):
    return lambda: resource.setrlimit(resource.RLIMIT_NOFILE, (count, count))


def connect(port):
    return socket.create_connection(("127.0.0.1", port), timeout=60)


# The data folder

@contextlib.contextmanager
def new_folder():
    with tempfile.TemporaryDirectory(dir=".") as parent:
        yield pathlib.Path(parent, "not", "made")


def contents(folder):
    return {file.name: file.read_bytes() for file in folder.iterdir()}


# Feeds

def payload(number):
    return struct.pack(">Q", number) * 64


def record(number, code="A", network="IU", channel="BHZ"):
    return f"{network} {code} 00 {channel} D\n".encode() + payload(number)


def records(numbers, code="A"):
    return b"".join(record(number, code) for number in numbers)


def open_feed(data, last_line=b""):
    """Sends on a new connection, and returns that. `data` is bytes, or an iterator of bytes if
    there's too much to make in advance."""
    connection = connect(FEED_PORT)
    with connection.makefile("wb", 1 << 16) as out:
        out.writelines([data] if isinstance(data, bytes) else data)
        out.write(last_line)
    return connection


def feed(data, replies=b""):
    """Closes only its sending side, and reads until the server has taken it all and closed."""
    with open_feed(data) as connection, connection.makefile("rb") as incoming:
        connection.shutdown(socket.SHUT_WR)
        assert incoming.read() == replies


def feed_and_sync(data=b"", reply=b"OK\n"):
    """Stays open until its SYNC is answered. An OK also covers all the feeds that have closed."""
    with open_feed(data, b"SYNC\n") as connection:
        assert connection.recv(100) == reply


@contextlib.contextmanager
def flood(connection, burst, times=None):
    """Sends `burst` from another thread that many times, or else until the block ends. Its value is
    a function that says how many it has sent."""
    def send():
        nonlocal sent
        while sent < times if times else not is_done.is_set():
            connection.sendall(burst)
            sent += 1

    is_done, sent = threading.Event(), 0
    with concurrent.futures.ThreadPoolExecutor() as pool:
        flooder = pool.submit(send)
        try:
            yield lambda: sent
        finally:
            is_done.set()
        flooder.result()


@contextlib.contextmanager
def flooding_feed(count=None):
    """Floods a new feed with that many records of IU F, or else until the block ends, and expects
    an OK for them. Its value is a function that says how many it has sent."""
    burst_size = 2000
    burst, times = records(range(burst_size), "F"), count // burst_size if count else None
    with connect(FEED_PORT) as connection:
        with flood(connection, burst, times) as bursts:
            yield lambda: bursts() * burst_size
        connection.sendall(b"SYNC\n")
        assert connection.recv(100) == b"OK\n"


# Clients

def subscribe(commands, half_close=False):
    """Goes through a handshake in which each command is accepted, and returns what follows END."""
    with connect(PORT) as connection:
        replies = connection.makefile("rb")
        for at in range(0, len(commands), 1000):
            some = commands[at:at + 1000]
            connection.sendall("".join(command + "\r" for command in some).encode())
            assert replies.read(4 * len(some)) == b"OK\r\n" * len(some)
        connection.sendall(b"END\r")
        if half_close:
            connection.shutdown(socket.SHUT_WR)
        return replies


def sequence(number):
    return f"{(FIRST + number) % MODULUS:06X}"


def packet(number, payload_number):
    return b"SL" + sequence(number).encode() + payload(payload_number)


def expect_packets(replies, numbers):
    for number in numbers:
        assert replies.read(520) == packet(number, number), number


def expect_fetch(start, numbers):
    """Fetches the records of IU A from `start` on."""
    with subscribe(["STATION A IU", f"FETCH {sequence(start)}"]) as replies:
        expect_packets(replies, numbers)
        assert replies.read() == b"END"


def catalog():
    """Returns the station codes that CAT lists."""
    with connect(PORT) as connection, connection.makefile("r") as replies:
        connection.sendall(b"CAT\rBYE\r")
        return replies.read().split()[1::2]


def read_stations(replies):
    """Reads the reply to INFO STATIONS, and returns each station's attributes."""
    document, header = b"", None
    while header != b"SLINFO  ":
        header, miniseed = replies.read(8), replies.read(512)
        document += miniseed[64:64 + struct.unpack(">H", miniseed[30:32])[0]]
    return [station.attrib for station in xml.fromstring(document)]


def listed_stations():
    with connect(PORT) as connection, connection.makefile("rb") as replies:
        connection.sendall(b"INFO STATIONS\rBYE\r")
        return read_stations(replies)


def expect_span(code, begin, end):
    [station] = [station for station in listed_stations() if station["name"] == code]
    assert (station["network"], station["description"]) == ("IU", ""), station
    assert (station["begin_seq"], station["end_seq"]) == (sequence(begin), sequence(end)), station
