#!/usr/bin/env python3
# Acts as a test bench that waits for every finished page before it sends more. It tries each command
# with each way of streaming pages in and out, and sends them in pieces of random sizes.
import itertools
import os
import pty
import random
import select
import socket
import subprocess
import threading
import tty
from pathlib import Path

from tool import PROGRAM, run

PAGE_COUNT = 12
PATIENCE = 10  # seconds


# Each of these returns the descriptor that the bench reads, and the one that the command inherits.
def named_pipe():
    return os.open("out", os.O_RDWR), os.open(os.devnull, os.O_WRONLY)


def sockets():
    return [end.detach() for end in socket.socketpair()]


def terminal():
    ours, theirs = pty.openpty()
    tty.setraw(theirs)
    return ours, theirs


# How to connect, what the command inherits, and what --out is.
OUTPUTS = [
    (named_pipe, "stdout", "out"),
    (named_pipe, "stdout", "link_to_out"),
    (os.pipe, "stdout", None),
    (os.pipe, "stdout", "/dev/stdout"),
    (os.pipe, "stdout", "link_to_stdout"),
    (os.pipe, "stderr", "/dev/stderr"),
    (os.pipe, "pass_fds", "/dev/fd/{}"),
    (sockets, "stderr", "/dev/stderr"),
    (terminal, "stderr", "/dev/stderr"),
]


def receive(descriptor, size):
    received = b""
    while len(received) < size and select.select([descriptor], [], [], PATIENCE)[0]:
        piece = os.read(descriptor, size - len(received))
        if not piece:
            break
        received += piece
    return received


def send(pipe, piece):
    pipe.write(piece)
    pipe.flush()


def bench(arguments, pages, source, connect, stream, out, rng):
    expected = run(*arguments, stdin=pages)
    size_in, size_out = len(pages) // PAGE_COUNT, len(expected) // PAGE_COUNT
    ours, theirs = connect()
    command = [PROGRAM, *arguments, source, *(["--out", out.format(theirs)] if out else [])]
    streams = {"stderr": subprocess.DEVNULL, stream: [theirs] if stream == "pass_fds" else theirs}
    tool = subprocess.Popen(command, stdin=subprocess.PIPE, **streams)
    try:
        sender = tool.stdin if source == "-" else open(source, "wb")
        sent = 0
        while sent < len(pages):
            # The first piece is just one page, and the others may hold several, or end within one.
            end = min(sent + rng.randint(1, 3 * size_in), len(pages)) if sent else size_in
            due = expected[sent // size_in * size_out : end // size_in * size_out]

            # A large piece can only be sent while its pages are being received.
            sending = threading.Thread(target=send, args=(sender, pages[sent:end]), daemon=True)
            sending.start()
            assert receive(ours, len(due)) == due, f"pages were late or wrong: {command[1:]}"
            sending.join()
            sent = end

        sender.close()
        assert tool.wait(PATIENCE) == 0, command
    finally:
        tool.kill()
        os.close(ours)
        os.close(theirs)


os.mkfifo("in")
os.mkfifo("out")
os.symlink("out", "link_to_out")
os.symlink("/dev/stdout", "link_to_stdout")
run("simulate", "samples", "--wear", 3000, "--bytes", PAGE_COUNT * 70_000)
rng = random.Random(1)

# The largest of these pages is more than a buffer holds, even when it's packed.
for page_bytes in (1, 4096, 70_000):
    run("train", "samples", "--page-bytes", page_bytes, "--out", "coder")
    readings = Path("samples/3000.readings").read_bytes()[: PAGE_COUNT * 8 * page_bytes]
    packed = run("pack", "coder", "--wear", 3000, stdin=readings)
    for (arguments, pages), source, output in itertools.product(
        [
            (["pack", "coder", "--wear", "3000"], readings),
            (["unpack", "coder"], packed),
            (["unpack", "coder", "--wear", "3000", "--odds-step", "50"], packed),
        ],
        ["-", "in"],
        OUTPUTS,
    ):
        bench(arguments, pages, source, *output, rng)
