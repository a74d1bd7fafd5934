#!/usr/bin/env python3
"""Runs the built server: fills a catalog, listens for an hour, and kills it partway through.

TRACKS sets the size of the catalog, and NAMES how many artists, guests and tags each track has.
"""
import http.client
import json
import os
import random
import subprocess
import time
from concurrent.futures import ThreadPoolExecutor

TRACKS = int(os.environ.get("TRACKS", 5_000))
NAMES = int(os.environ.get("NAMES", 2))
GENRES = ["folk", "jazz", "metal", "soul", "house", "blues", "opera", "punk"]
PASSWORD = "a long password"


def start_server():
    settings = dict(os.environ, ADMIN_NAME="admin", ADMIN_PASSWORD=PASSWORD)
    server = subprocess.Popen(
        [os.environ["PROGRAM"]], env=settings, stdout=subprocess.PIPE, stderr=open("log", "a")
    )
    assert server.stdout.readline(), "the server didn't start"
    return server


class Client:
    def __init__(self, token=None):
        self.connection = http.client.HTTPConnection("127.0.0.1", int(os.environ["PORT"]))
        self.headers = {"content-type": "application/json"}
        if token:
            self.headers["authorization"] = f"Bearer {token}"

    def call(self, method, path, body=None):
        self.connection.request(method, path, body and json.dumps(body), self.headers)
        response = self.connection.getresponse()
        text = response.read()
        assert response.status < 300, (method, path, response.status, text)
        return text and json.loads(text)


def token_from(path, name):
    return Client().call("POST", path, {"name": name, "password": PASSWORD})["token"]


def make_track(number):
    rng = random.Random(number)
    return {
        "title": f"Song {number}",
        "artists": [f"Artist {rng.randrange(TRACKS // 10)}" for _ in range(NAMES)],
        "guests": [f"Guest {rng.randrange(10 * NAMES)}" for _ in range(NAMES)],
        "tags": [GENRES[number % 8]] + [f"style {rng.randrange(200)}" for _ in range(NAMES - 1)],
        "energy": rng.randrange(101),
        "seconds": rng.randrange(120, 361),
    }


def fill_catalog(token, workers=8):
    def upload(first):
        curator = Client(token)
        for number in range(first, TRACKS, workers):
            curator.call("PUT", f"/tracks/{number}", make_track(number))

    with ThreadPoolExecutor(workers) as pool:
        list(pool.map(upload, range(workers)))


def main():
    server = start_server()
    try:
        fill_catalog(token_from("/login", "admin"))
        token = token_from("/join", "ann")
        ann = Client(token)
        blocked = next(f"Guest {n}" for n in range(99) if f"Guest {n}" not in make_track(0)["guests"])
        ann.call("POST", "/blocks", {"artist": blocked.upper()})
        path = "/sessions/" + ann.call("POST", "/sessions", {"seed": "0"})["id"]

        energies, slowest = [], 0
        while True:
            began = time.monotonic()
            playing = ann.call("POST", f"{path}/next")
            slowest = max(slowest, time.monotonic() - began)
            if playing["status"] != "playing":
                break

            number, track = playing["number"], playing["track"]
            print(number, track["tags"][:2], *playing["why"])
            assert blocked not in track["guests"]
            energies.append(track["energy"])
            if number == 5:
                server.kill()
                server.wait()
                server = start_server()
                ann = Client(token)
                assert ann.call("POST", f"{path}/next") == playing, "the pick was lost"

            if number in (7, 8, 9):
                ann.call("POST", f"{path}/plays/{number}/skip", {"at": 4})
            else:
                ann.call("POST", f"{path}/plays/{number}/complete")

        session = ann.call("GET", path)
        print(f"heard {session['seconds_heard']} s, and the slowest pick took {slowest:.3f} s")
        assert session["finished"] and abs(session["seconds_heard"] - 3600) <= 90
        assert all(abs(a - b) <= 15 for a, b in zip(energies, energies[1:]))
        assert ann.call("GET", "/tracks?search=nothing+has+this")["items"] == []

        server.terminate()
        assert server.wait(30) == 0, "the server didn't stop cleanly"
    finally:
        server.kill()


if __name__ == "__main__":
    main()
