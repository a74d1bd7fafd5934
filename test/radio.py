#!/usr/bin/env python3
"""Runs the built server: fills a catalog, listens for an hour, and kills it partway through.

TRACKS and NAMES set the size of the catalog, as helpers.py says.
"""
import sys
import time

sys.dont_write_bytecode = True
from helpers import Client, fill_catalog, make_track, start_server, start_session, token_from


def main():
    server = start_server()
    try:
        fill_catalog(token_from("/login", "admin"))
        token = token_from("/join", "ann")
        ann = Client(token)
        blocked = next(f"Guest {n}" for n in range(99) if f"Guest {n}" not in make_track(0)["guests"])
        ann.call("POST", "/blocks", {"artist": blocked.upper()})
        path = start_session(ann, "0")

        energies, slowest = [], 0
        while True:
            began = time.monotonic()
            playing = ann.call("POST", f"{path}/next")
            slowest = max(slowest, time.monotonic() - began)
            if playing["status"] != "playing":
                break

            number, track = playing["number"], playing["track"]
            print(number, track["tags"][:2], *playing["why"])
            assert blocked not in track["guests"]
            energies.append(track["energy"])
            if number == 5:
                server.kill()
                server.wait()
                server = start_server()
                ann = Client(token)
                assert ann.call("POST", f"{path}/next") == playing, "the pick was lost"

            if number in (7, 8, 9):
                ann.call("POST", f"{path}/plays/{number}/skip", {"at": 4})
            else:
                ann.call("POST", f"{path}/plays/{number}/complete")

        session = ann.call("GET", path)
        print(f"heard {session['seconds_heard']} s, and the slowest pick took {slowest:.3f} s")
        assert session["finished"] and abs(session["seconds_heard"] - 3600) <= 90
        assert all(abs(a - b) <= 15 for a, b in zip(energies, energies[1:]))
        assert ann.call("GET", "/tracks?search=nothing+has+this")["items"] == []

        server.terminate()
        assert server.wait(30) == 0, "the server didn't stop cleanly"
    finally:
        server.kill()


if __name__ == "__main__":
    main()
