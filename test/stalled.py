#!/usr/bin/env python3
# Tries the built program's watch with real outputs that nobody reads. The time limits are generous,
# since the simulated tests check the times.
import concurrent.futures
import contextlib
import fcntl
import os
import pathlib
import select
import socket
import subprocess
import termios
import time

PROGRAM = os.environ["PROGRAM"]


def counted(count):
    return b"".join(b"%d\n" % number for number in range(1, count + 1))


def write(name, count):
    pathlib.Path(name).write_bytes(counted(count))


def run(*arguments, input=b""):
    return subprocess.run([PROGRAM, *arguments], input=input, capture_output=True).stdout


def eventually(what, holds):
    deadline = time.monotonic() + 20
    while not holds():
        assert time.monotonic() < deadline, f"never happened: {what}"
        time.sleep(0.1)


def expect_kept(name, number, count):
    eventually(
        f"{name} has {count} lines in backup {number}",
        lambda: run("show", name, str(number)) == counted(count),
    )


def read_until(reader, ending):
    text = bytearray()
    while ending not in text:
        assert select.select([reader], [], [], 20)[0], f"never printed: {ending}"
        text += os.read(reader, 1 << 20).replace(b"\0", b"")
    return bytes(text)


def fill(writer):
    os.set_blocking(writer, False)
    with contextlib.suppress(BlockingIOError):
        while True:
            os.write(writer, bytes(4096))
    os.set_blocking(writer, True)


@contextlib.contextmanager
def watching(*names, stdout, stderr, exit_code=0):
    watcher = subprocess.Popen([PROGRAM, "watch", *names], stdout=stdout, stderr=stderr)
    try:
        yield
        watcher.terminate()
        assert watcher.wait(20) == exit_code, f"watch exited with {watcher.returncode}"
    finally:
        watcher.kill()


def complaint_that_nobody_reads():
    write("a", 30)
    write("b", 30)
    reader, writer = os.pipe()
    with watching("a", "b", stdout=writer, stderr=writer, exit_code=1):
        read_until(reader, b"watching\n")
        fill(writer)
        os.remove("a")
        os.mkdir("a")
        time.sleep(3)
        write("b", 100)
        expect_kept("b", 2, 100)
        write("b", 3)
        expect_kept("b", 3, 3)
        assert b"97 of 100 lines vanished (protected)" in run("list", "b")
        read_until(reader, b"keepsave: a: \"a\": it's a folder\n")


def drops_that_nobody_reads():
    for count in range(200, 301):
        run("save", "n", input=counted(count))
    run("budget", "n", "100K")
    reader, writer = os.pipe()
    with watching("n", stdout=writer, stderr=None):
        read_until(reader, b"watching\n")
        fill(writer)
        for number, count in [(102, 15000), (103, 15100), (104, 3)]:
            write("n", count)
            expect_kept("n", number, count)
    assert b"15,097 of 15,100 lines vanished (protected)" in run("list", "n")


def only_complaints_are_unread():
    write("c", 30)
    write("d", 30)
    (reader, writer), (_, unread) = os.pipe(), os.pipe()
    fill(unread)
    with watching("c", "d", stdout=writer, stderr=unread, exit_code=1):
        read_until(reader, b"watching\n")
        os.remove("c")
        os.mkdir("c")
        time.sleep(2)
        write("d", 31)
        read_until(reader, b"d: kept the file as backup 2\n")


# After 10 seconds, the library says on standard error that it's waiting for a lock.
def wait_for_a_lock_that_nobody_reads():
    write("locked", 30)
    write("free", 30)
    reader, writer = os.pipe()
    with watching("locked", "free", stdout=writer, stderr=writer):
        read_until(reader, b"watching\n")
        fill(writer)
        lock = os.open("locked.backups", os.O_RDONLY)
        fcntl.flock(lock, fcntl.LOCK_EX)
        write("locked", 31)
        time.sleep(13)
        write("free", 31)
        expect_kept("free", 2, 31)
        os.close(lock)


# Makes a file whose next keep drops 499 backups, and so prints more than any of these outputs holds.
def talkative_file(label):
    name = label.ljust(200, "_")
    os.mkdir(f"{name}.backups", 0o700)
    for number in range(1, 501):
        write(f"{name}.backups/{number}", 1)
    write(name, 2)
    run("release", name, *map(str, range(1, 501)))
    index = pathlib.Path(f"{name}.backups/index.json")
    index.write_text(index.read_text().replace("10485760", "0"))
    return name


def paused_terminal():
    reader, writer = os.openpty()
    termios.tcflow(writer, termios.TCOOFF)
    return reader, writer


def unix_socket():
    return [end.detach() for end in socket.socketpair()]


def tcp_socket():
    with socket.create_server(("127.0.0.1", 0)) as listener:
        listener.setsockopt(socket.SOL_SOCKET, socket.SO_RCVBUF, 4096)
        writer = socket.create_connection(listener.getsockname())
        writer.setsockopt(socket.SOL_SOCKET, socket.SO_SNDBUF, 4096)
        return listener.accept()[0].detach(), writer.detach()


def full_disk():
    return None, os.open("/dev/full", os.O_WRONLY)


# A terminal or a TCP socket takes part of a line, and a full disk fails. Neither may change the
# exit code.
def output_that_stays_stalled(open_output):
    name = talkative_file(open_output.__name__)
    write(f"{name}.backups/500", 5)
    _, writer = open_output()
    with watching(name, stdout=writer, stderr=writer):
        expect_kept(name, 501, 2)
        write(name, 3)
        expect_kept(name, 502, 3)


def reader_that_keeps_up(open_output):
    name = talkative_file(f"read_{open_output.__name__}")
    reader, writer = open_output()
    watcher = subprocess.Popen([PROGRAM, "watch", name, "typo", name], stdout=writer, stderr=writer)
    lines = read_until(reader, b"already has these contents").splitlines()
    assert watcher.wait(20) == 1
    assert len(set(lines[:499])) == 499
    assert all(line.endswith(b"to meet the budget") for line in lines[:499])
    assert lines[501].startswith(b"keepsave: typo: ")
    assert lines[502].endswith(b"backup 501 already has these contents")


with concurrent.futures.ThreadPoolExecutor(4) as pool:
    readable = [os.pipe, os.openpty, unix_socket, tcp_socket]
    cases = [
        pool.submit(wait_for_a_lock_that_nobody_reads),
        pool.submit(complaint_that_nobody_reads),
        pool.submit(drops_that_nobody_reads),
        pool.submit(only_complaints_are_unread),
        *(pool.submit(reader_that_keeps_up, kind) for kind in readable),
        *(
            pool.submit(output_that_stays_stalled, kind)
            for kind in readable + [paused_terminal, full_disk]
        ),
    ]
    for case in cases:
        case.result()
