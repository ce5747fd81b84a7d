#!/usr/bin/env python3
# Acts as a test bench that sends a page and waits for it before it sends the next.
import os
import select
import subprocess

PROGRAM = os.environ["PROGRAM"]


def run(*arguments, stdin=b""):
    return subprocess.run([PROGRAM, *arguments], input=stdin, capture_output=True, check=True).stdout


run("simulate", "samples", "--wear", "7", "--bytes", "4096")
run("train", "samples", "--out", "coder")
page = open("samples/7.readings", "rb").read()
os.mkfifo("out")
receiver = os.open("out", os.O_RDWR)
with subprocess.Popen([PROGRAM, "pack", "coder", "--wear", "7", "-o", "out"], stdin=subprocess.PIPE) as tool:
    tool.stdin.write(page)
    tool.stdin.flush()
    assert select.select([receiver], [], [], 10)[0], "the page was held back"
    assert os.read(receiver, 5120) == run("pack", "coder", "--wear", "7", stdin=page)
