#!/usr/bin/env python3
# Tries the built program's watch with real outputs that nobody reads. The time limits are generous,
# since the simulated tests check the times.
import contextlib
import os
import pathlib
import select
import subprocess
import time

PROGRAM = os.environ["PROGRAM"]


def counted(count):
    return b"".join(b"%d\n" % number for number in range(1, count + 1))


def write(name, count):
    pathlib.Path(name).write_bytes(counted(count))


def run(*arguments, input=b""):
    return subprocess.run([PROGRAM, *arguments], input=input, capture_output=True).stdout


def eventually(what, holds):
    deadline = time.monotonic() + 20
    while not holds():
        assert time.monotonic() < deadline, f"never happened: {what}"
        time.sleep(0.1)


def expect_kept(name, number, count):
    eventually(
        f"{name} has {count} lines in backup {number}",
        lambda: run("show", name, str(number)) == counted(count),
    )


def read_until(reader, ending):
    text = bytearray()
    while ending not in text:
        assert select.select([reader], [], [], 20)[0], f"never printed: {ending}"
        text += os.read(reader, 1 << 20).replace(b"\0", b"")
    return text


def fill(writer):
    os.set_blocking(writer, False)
    with contextlib.suppress(BlockingIOError):
        while True:
            os.write(writer, bytes(4096))
    os.set_blocking(writer, True)


@contextlib.contextmanager
def watching(*names, stdout, stderr, exit_code=0):
    watcher = subprocess.Popen([PROGRAM, "watch", *names], stdout=stdout, stderr=stderr)
    try:
        yield
        watcher.terminate()
        assert watcher.wait(20) == exit_code, f"watch exited with {watcher.returncode}"
    finally:
        watcher.kill()


def complaint_that_nobody_reads():
    write("a", 30)
    write("b", 30)
    reader, writer = os.pipe()
    with watching("a", "b", stdout=writer, stderr=writer, exit_code=1):
        read_until(reader, b"watching\n")
        fill(writer)
        os.remove("a")
        os.mkdir("a")
        time.sleep(3)
        write("b", 100)
        expect_kept("b", 2, 100)
        write("b", 3)
        expect_kept("b", 3, 3)
        assert b"97 of 100 lines vanished (protected)" in run("list", "b")
        read_until(reader, b"keepsave: a: \"a\": it's a folder\n")


def drops_that_nobody_reads():
    for count in range(200, 301):
        run("save", "n", input=counted(count))
    run("budget", "n", "100K")
    reader, writer = os.pipe()
    with watching("n", stdout=writer, stderr=None):
        read_until(reader, b"watching\n")
        fill(writer)
        for number, count in [(102, 15000), (103, 15100), (104, 3)]:
            write("n", count)
            expect_kept("n", number, count)
    assert b"15,097 of 15,100 lines vanished (protected)" in run("list", "n")


complaint_that_nobody_reads()
drops_that_nobody_reads()
