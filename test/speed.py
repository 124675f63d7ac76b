#!/usr/bin/env python3
"""Checking an inverse that's far too high takes at most a few times as long as finding its answer."""
import os
import resource
import subprocess

# It's usually 2 or 3 times. Processor time is compared, so the machine's speed and load don't matter.
A_FEW = 6

# Each law has an output that can happen, and is far above all of its answers. Doubles only hold 0.5.
LAWS = {
    "BINOM.INV(40000,0.3": 39000,
    "BINOM.INV(40000,0.5": 39000,
    "CRITBINOM(100000,0.01": 100000,
    "NEGBINOM.INV(10000,0.6": 1000000,
    "NEGBINOM.INV(2,0.002": 1000000,
    "HYPGEOM.INV(20000,20000,400000": 20000,
}
TARGETS = ["1E-200", "0.3", "0.999999998", "0.999999999", "0.999999999999999"]


def processor_time():
    used = resource.getrusage(resource.RUSAGE_CHILDREN)
    return used.ru_utime + used.ru_stime


def seconds(rows, *arguments, exit_code):
    def run():
        before = processor_time()
        command = [os.environ["PROGRAM"], *arguments, "-"]
        done = subprocess.run(command, input=rows, capture_output=True, text=True)
        assert done.returncode == exit_code, (rows, done.stderr)
        return processor_time() - before

    return min(run(), run())


for law, output in LAWS.items():
    rows = "formula,output\n" + "".join(f'"{law},{target})",{output}\n' for target in TARGETS)
    answering = seconds(rows, "key", exit_code=0)
    for options in ([], ["--doubles"]):
        checking = seconds(rows, "check", *options, exit_code=1)
        assert checking <= A_FEW * answering, (law, options, f"{checking / answering:.0f} times")
