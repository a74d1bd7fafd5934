#!/usr/bin/env python3
"""Runs the built server through the longest session there can be, with every track a request.

TRACKS sets the size of the catalog, as helpers.py says.
"""
import sys
import time

sys.dont_write_bytecode = True
from helpers import Client, fill_catalog, start_server, token_from

MAX_PLAYS = 1_000


def main():
    server = start_server()
    try:
        fill_catalog(token_from("/login", "admin"))
        ann = Client(token_from("/join", "ann"))
        path = "/sessions/" + ann.call("POST", "/sessions", {"seed": "0", "version_gap": 100})["id"]
        slowest = {}

        def call(method, route, body=None):
            began = time.monotonic()
            reply = ann.call(method, f"{path}/{route}", body)
            what = f"{method} {route}"
            slowest[what] = max(slowest.get(what, 0), time.monotonic() - began)
            return reply

        # Each track is repeated as soon as the gap allows, and long after the hour is up.
        for number in range(1, MAX_PLAYS + 1):
            wanted = str(number % 101)
            call("DELETE", "request")
            call("PUT", "request", {"track": wanted})
            ann.call("POST", f"{path}/plays/{number}/complete")
            answer = call("POST", "next")
            if number < MAX_PLAYS:
                assert (answer["number"], answer["track"]["id"]) == (number + 1, wanted)

        session = ann.call("GET", path)
        assert answer["status"] == "finished" and len(session["plays"]) == MAX_PLAYS
        assert "request" not in session
        for what, seconds in slowest.items():
            print(f"the slowest {what} took {seconds:.3f} s")
    finally:
        server.kill()


if __name__ == "__main__":
    main()
