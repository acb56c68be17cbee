"""Writes a run in the first version's format, so that `diff` uses the stepwise aligner.

    tracealign show TRACE | python3 old_format.py PROGRAM > OLD_TRACE

The run has to have exited. src/old_trace.stet describes the format.
"""
import functools
import re
import sys
import zlib

SOURCE, STEPS, END = 0, 1, 2
STEPS_PER_FRAME = 2048


def varint(value):
    number = 2 * value if value >= 0 else -2 * value - 1
    found = bytearray()
    while number >= 0x80:
        found.append(number & 0x7F | 0x80)
        number >>= 7
    found.append(number)
    return found


@functools.lru_cache(maxsize=1 << 16)
def encoded(values):
    numbers = [int(word) for word in re.findall(r"(?<![r\d])-?\d+", values)]
    if "address" in values:
        numbers.reverse()  # A row has the word first, and a trace has the address first.
    return b"".join(varint(number) for number in numbers)


def frames(source, rows):
    yield SOURCE, source
    steps = [encoded(row.rpartition("\t")[2]) for row in rows]
    for start in range(0, len(steps), STEPS_PER_FRAME):
        some = steps[start : start + STEPS_PER_FRAME]
        yield STEPS, len(some).to_bytes(2, "little") + b"".join(some)
    yield END, b""


def main():
    with open(sys.argv[1], "rb") as file:
        source = file.read()
    sys.stdout.buffer.write(b"TRACE/1\n")
    checksum = 0
    for kind, payload in frames(source, sys.stdin):
        frame = bytes([kind]) + len(payload).to_bytes(2, "little") + payload
        checksum = zlib.crc32(frame, checksum)
        sys.stdout.buffer.write(frame + checksum.to_bytes(4, "little"))


main()
