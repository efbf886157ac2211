#!/usr/bin/env python3
"""The example in README.md gets just the replies that it shows, with the tokens that it sets."""
import pathlib
import re
import socket
import textwrap

from harness import PORT, running_server

readme = (pathlib.Path(__file__).parent.parent / "README.md").read_text(encoding="utf-8")
settings = dict(re.findall(r"^    export (\w+)=(.*)$", readme, re.MULTILINE))
sessions = re.findall(r"^    > LOGIN .*\n(?:    .*\n)+", readme, re.MULTILINE)
assert settings and sessions

with running_server(**settings):
    for session in sessions:
        with socket.create_connection(("127.0.0.1", PORT), timeout=120) as connection:
            replies = connection.makefile(encoding="utf-8")
            for line in textwrap.dedent(session).splitlines(keepends=True):
                if line.startswith("> "):
                    connection.sendall(line[2:].encode())
                else:
                    reply = replies.readline()
                    assert reply == line, (line, reply)
            assert replies.read() == ""
