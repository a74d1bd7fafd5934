#!/usr/bin/env python3
"""Runs the built server with a lasting taste that's as large as it can be, of the longest names."""
import sys
from concurrent.futures import ThreadPoolExecutor

sys.dont_write_bytecode = True
from helpers import Client, hear, start_server, start_session, tastes, timed, token_from

MAX_TASTES = 250_000
PER_TRACK = 41  # the track, 20 artists and 20 tags


def put_track(curator, track_id, artists, tags=()):
    track = {"title": "Song", "artists": artists, "tags": tags, "energy": 50, "seconds": 200}
    curator.call("PUT", f"/tracks/{track_id}", track)


def add_tastes(admin_token, token, count, workers=8):
    def work(worker):
        curator, listener = Client(admin_token), Client(token)
        for first in range(worker * PER_TRACK, count, workers * PER_TRACK):
            names = [f"{n:0200}" for n in range(first + 1, min(first + PER_TRACK, count))]
            put_track(curator, first, names[:20], names[20:])
            hear(listener, str(first))

    with ThreadPoolExecutor(workers) as pool:
        list(pool.map(work, range(workers)))


def skip_and_go_on(listener, seed):
    path = start_session(listener, seed)
    listener.call("POST", f"{path}/plays/1/skip", {"at": 5})
    with timed("the pick"):
        assert listener.call("POST", f"{path}/next")["number"] == 2

    return path


def main():
    server = start_server()
    try:
        admin_token, token = token_from("/login", "admin"), token_from("/join", "ann")
        add_tastes(admin_token, token, MAX_TASTES - 3)
        admin, ann = Client(admin_token), Client(token)
        put_track(admin, "earlier", ["Ada"])
        put_track(admin, "tagged", ["Ada"], ["folk"])
        put_track(admin, "untagged", ["Ada"])
        hear(ann, "earlier")

        # There's room for one more taste, and this would add two.
        path = skip_and_go_on(ann, "tagged")
        assert {"kind": "tag", "name": "folk", "score": 0} in ann.call("GET", path)["mood"]
        found = tastes(ann)
        assert len(found) == MAX_TASTES - 1 and found["artist", "ada"] == 0

        skip_and_go_on(ann, "untagged")
        path = start_session(ann, "tagged")
        for report in ["replay", "complete"]:
            ann.call("POST", f"{path}/plays/1/{report}")

        found = tastes(ann)
        assert len(found) == MAX_TASTES and found["track", "untagged"] == -1

        retrying = Client(token)
        retrying.headers["idempotency-key"] = "k"
        with timed("forgetting"):
            retrying.call("DELETE", "/taste")

        hear(ann, "earlier")
        retrying.call("DELETE", "/taste")
        assert tastes(ann) == {("artist", "ada"): 1, ("track", "earlier"): 1}
    finally:
        server.kill()


if __name__ == "__main__":
    main()
