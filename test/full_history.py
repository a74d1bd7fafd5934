#!/usr/bin/env python3
"""Runs the built server with a catalog that's all in one listener's history.

TRACKS sets the size of the catalog, as helpers.py says.
"""
import sys
from concurrent.futures import ThreadPoolExecutor

sys.dont_write_bytecode = True
from helpers import (
    TRACKS, Client, fill_catalog, hear, history, start_server, start_session, tastes, timed,
    token_from,
)


def hear_everything(token, workers=8):
    def work(first):
        listener = Client(token)
        for number in range(first, TRACKS, workers):
            hear(listener, str(number))

    with ThreadPoolExecutor(workers) as pool:
        list(pool.map(work, range(workers)))


def main():
    server = start_server()
    try:
        fill_catalog(token_from("/login", "admin"))
        token = token_from("/join", "ann")
        hear_everything(token)
        server.kill()
        server.wait()
        with timed("starting again"):
            server = start_server()

        ann, retrying = Client(token), Client(token)
        with timed("listing every page"):
            listed = history(ann)

        assert sorted(int(item["track"]) for item in listed) == list(range(TRACKS))
        assert all(a["heard_at"] >= b["heard_at"] for a, b in zip(listed, listed[1:]))

        # Every song is resting, and the music goes on.
        path = start_session(ann, "0")
        for number in range(1, 5):
            ann.call("POST", f"{path}/plays/{number}/complete")
            with timed("a pick"):
                assert "rest" in ann.call("POST", f"{path}/next")["relaxed"]

        learned = tastes(ann)
        retrying.headers["idempotency-key"] = "k"
        with timed("emptying the history"):
            retrying.call("DELETE", "/history")

        assert history(ann) == [] and tastes(ann) == learned
        hear(ann, "0")
        retrying.call("DELETE", "/history")
        assert [item["track"] for item in history(ann)] == ["0"]
    finally:
        server.kill()


if __name__ == "__main__":
    main()
