#!/usr/bin/env python3
"""Drives the built server over real sockets. The runner sets PROGRAM and PORT."""
import os
import secrets
import socket
import subprocess

PORT = int(os.environ["PORT"])
TOKENS = {name: secrets.token_hex(16) for name in ["ana", "ben", "cleo", "dev"]}


class Server:
    def __enter__(self):
        command = [os.environ["PROGRAM"], "--listen", f"127.0.0.1:{PORT}"]
        tokens = ",".join(f"{name}:{token}" for name, token in TOKENS.items())
        settings = {**os.environ, "TOKENS": tokens}
        self.process = subprocess.Popen(command, env=settings, stdout=subprocess.PIPE)
        assert self.process.stdout.readline().startswith(b"listening"), "it didn't start"
        return self

    def __exit__(self, *_):
        self.process.kill()
        self.process.wait()


class Console:
    def __init__(self, name):
        self.socket = socket.create_connection(("127.0.0.1", PORT), timeout=60)
        self.replies = self.socket.makefile(encoding="utf-8")
        self.read_reply()
        self.ok(f"login {TOKENS[name]}")

    def read_reply(self):
        lines = [self.replies.readline().rstrip("\n")]
        while lines[-1].startswith(" "):
            lines.append(self.replies.readline().rstrip("\n"))
        return lines

    def ok(self, line):
        """Sends a line that has to be accepted, and returns the reply's lines."""
        self.socket.sendall(f"{line}\n".encode())
        reply = self.read_reply()
        assert reply[-1].startswith("ok "), f"{line[:80]}: {reply[-1]}"
        return reply


def survives_a_kill():
    with Server():
        Console("ana").ok("member ana")
    with Server() as server:
        assert "  member ana" in Console("ana").ok("show")
        server.process.terminate()
        assert server.process.wait(10) == 0


survives_a_kill()
