#!/usr/bin/env python3
"""Plays a test phone whose camera opens slowly. Usage: phone.py HOST PORT"""
import socket
import struct
import sys

CAMERA, BACKUP, UPDATE = 1, 2, 3
READ, WRITE = 0, 1


def record(body):
    return bytes([len(body)]) + body


def activity(number, is_foreground, name):
    return record(struct.pack("<cHB", b"A", number, is_foreground) + name.encode())


def event(kind, ms, layout, *fields):
    return record(struct.pack("<cQ" + layout, kind, ms * 1_000_000, *fields))


def queue(ms, tag, queue_number, activity_number, operation, sectors):
    return event(b"Q", ms, "IBHBI", tag, queue_number, activity_number, operation, sectors)


RECORDS = [
    activity(CAMERA, True, "camera"),
    activity(BACKUP, False, "backup"),
    activity(UPDATE, False, "update"),
    # The backup's write is split, and its first half takes the device.
    queue(1000, 1, 0, BACKUP, WRITE, 512),
    event(b"X", 1000, "III", 1, 2, 256),
    event(b"D", 1000, "I", 1),
    # The camera begins to open, with mark 7.
    event(b"B", 1080, "IH", 7, CAMERA),
    # The camera's two reads are merged, and the update reuses the tag that this frees.
    queue(1100, 3, 1, CAMERA, READ, 8),
    queue(1110, 4, 1, CAMERA, READ, 8),
    event(b"M", 1110, "II", 4, 3),
    queue(1200, 4, 0, UPDATE, WRITE, 768),
    event(b"C", 1400, "I", 1),
    event(b"D", 1400, "I", 2),
    event(b"D", 1400, "I", 4),
    event(b"C", 2090, "I", 2),
    event(b"C", 2090, "I", 4),
    event(b"D", 2095, "I", 3),
    event(b"C", 2100, "I", 3),
    event(b"S", 2130, "I", 7),
    # Some events are lost during another open, while its read is in flight.
    event(b"B", 2190, "IH", 7, CAMERA),
    queue(2200, 1, 1, CAMERA, READ, 8),
    event(b"L", 2500, "I", 40),
    event(b"C", 2510, "I", 1),
    event(b"S", 2520, "I", 7),
    record(b"E"),
]

host, port = sys.argv[1:]
with socket.create_connection((host, int(port))) as server:
    server.sendall(b"capture demo-phone\n" + b"".join(RECORDS))
    print(server.makefile().read(), end="")
