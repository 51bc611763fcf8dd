#!/usr/bin/env python3
"""Checks that without AVX2, the jumps without floats are five times as fast as the usual ones.

Run it from the project's top, on x86-64 Linux. It isn't part of the gate, since it takes minutes
and depends on the clock. Given a .stet file, it runs that without AVX2 instead.
"""
import subprocess
import sys
from pathlib import Path

source = sys.argv[1] if len(sys.argv) > 1 else "tests/speedup.stet"
program = Path("tmp/without_avx2")
subprocess.run(["stet", "build", source, "-o", program], check=True)

# A Stet program asks by xgetbv which vector registers it may use. This makes the answer "none of
# AVX's", so that it runs its code for older processors.
ask = bytes.fromhex("31c9 0f01d0")  # xor ecx, ecx; xgetbv
answer = bytes.fromhex("31c9 31c0 90")  # xor ecx, ecx; xor eax, eax; nop
code = program.read_bytes()
if code.count(ask) != 1:
    sys.exit("can't tell where the program asks about AVX")
program.write_bytes(code.replace(ask, answer))

sys.exit(subprocess.run([program]).returncode)
