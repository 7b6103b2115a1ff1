"""What the scripts share. They run side by side, so each server takes a port of its own."""
import contextlib
import os
import socket
import subprocess
import sys
from pathlib import Path

sys.path.insert(0, str(Path(__file__).resolve().parent.parent / "demo"))
from printer import PAGE, PRINTER


@contextlib.contextmanager
def serving(*options, **environment):
    """Runs the built server, and gives its process and its address."""
    command = [os.environ["PROGRAM"], "--listen", "127.0.0.1:0", *options]
    server = subprocess.Popen(command, stdout=subprocess.PIPE, env=os.environ | environment)
    try:
        line = server.stdout.readline()
        assert line.startswith(b"listening on "), line
        yield server, ("127.0.0.1", int(line.rsplit(b":", 1)[1]))
    finally:
        server.kill()


class Caller(contextlib.AbstractContextManager):
    """Sends the pretend printer's requests, with any changes, but prints and reports nothing."""

    def __init__(self, address, source="127.0.0.1"):
        self.socket = socket.create_connection(address, 60, (source, 0))
        self.input = self.socket.makefile("rb")

    def __exit__(self, *_):
        self.input.close()
        self.socket.close()

    def describe(self, **fields):
        assert self.ask("printer", PRINTER | fields) == "ok"

    def ask_for_page(self, **fields):
        return self.ask("page", PAGE | fields)

    def ask(self, command, fields):
        """Returns the first line of the answer."""
        words = [command] + [f"{name}={value}" for name, value in fields.items()]
        self.socket.sendall(f"{' '.join(words)}\n".encode())
        return self.read_line()

    def read_line(self):
        return self.input.readline().decode().removesuffix("\n")
