#!/usr/bin/env python3
"""Prints the answer to one request. Usage: ask.py HOST PORT WORD..."""
import socket
import sys

host, port, *words = sys.argv[1:]
with socket.create_connection((host, int(port))) as server:
    server.sendall(" ".join(words).encode() + b"\n")
    for line in server.makefile():
        if line == "\n":
            break
        print(line, end="")
