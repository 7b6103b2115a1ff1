#!/usr/bin/env python3
"""Starts the built server in ways that can't work."""
import os
import socket
import subprocess


def expect_failure(code, *options):
    """Returns what the server wrote to standard error."""
    result = subprocess.run([os.environ["PROGRAM"], *options], capture_output=True, text=True, timeout=30)
    assert result.returncode == code and "listening on" not in result.stdout + result.stderr, result
    return result.stderr


def a_bad_option_is_named():
    assert "--listen" in expect_failure(2)
    assert "--page-mib" in expect_failure(2, "--listen", "127.0.0.1:0", "--page-mib", "0")


def a_port_that_is_in_use_is_a_failure():
    with socket.create_server(("127.0.0.1", 0)) as taken:
        expect_failure(1, "--listen", "%s:%d" % taken.getsockname())


a_bad_option_is_named()
a_port_that_is_in_use_is_a_failure()
