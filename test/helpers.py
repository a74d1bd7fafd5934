"""What the scripts share.

TRACKS sets the size of the catalog, and NAMES how many artists, guests and tags each track has.
"""
import http.client
import json
import os
import random
import subprocess
import time
from concurrent.futures import ThreadPoolExecutor
from contextlib import contextmanager

TRACKS = int(os.environ.get("TRACKS", 5_000))
NAMES = int(os.environ.get("NAMES", 2))
GENRES = ["folk", "jazz", "metal", "soul", "house", "blues", "opera", "punk"]
PASSWORD = "a long password"


def start_server():
    settings = dict(os.environ, ADMIN_NAME="admin", ADMIN_PASSWORD=PASSWORD)
    server = subprocess.Popen(
        [os.environ["PROGRAM"]], env=settings, stdout=subprocess.PIPE, stderr=open("log", "a")
    )
    assert server.stdout.readline(), "the server didn't start"
    return server


class Client:
    def __init__(self, token=None):
        self.connection = http.client.HTTPConnection("127.0.0.1", int(os.environ["PORT"]))
        self.headers = {"content-type": "application/json"}
        if token:
            self.headers["authorization"] = f"Bearer {token}"

    def call(self, method, path, body=None):
        self.connection.request(method, path, body and json.dumps(body), self.headers)
        response = self.connection.getresponse()
        text = response.read()
        assert response.status < 300, (method, path, response.status, text)
        return text and json.loads(text)


def token_from(path, name):
    return Client().call("POST", path, {"name": name, "password": PASSWORD})["token"]


def make_track(number):
    rng = random.Random(number)
    return {
        "title": f"Song {number}",
        "artists": [f"Artist {rng.randrange(TRACKS // 10)}" for _ in range(NAMES)],
        "guests": [f"Guest {rng.randrange(10 * NAMES)}" for _ in range(NAMES)],
        "tags": [GENRES[number % 8]] + [f"style {rng.randrange(200)}" for _ in range(NAMES - 1)],
        "energy": rng.randrange(101),
        "seconds": rng.randrange(120, 361),
    }


def fill_catalog(token, workers=8):
    def upload(first):
        curator = Client(token)
        for number in range(first, TRACKS, workers):
            curator.call("PUT", f"/tracks/{number}", make_track(number))

    with ThreadPoolExecutor(workers) as pool:
        list(pool.map(upload, range(workers)))


def start_session(listener, seed):
    return "/sessions/" + listener.call("POST", "/sessions", {"seed": seed})["id"]


def hear(listener, seed):
    path = start_session(listener, seed)
    listener.call("POST", f"{path}/plays/1/complete")
    listener.call("DELETE", path)


def all_items(listener, path):
    found, cursor = [], ""
    while cursor is not None:
        page = listener.call("GET", f"{path}?limit=200&from={cursor}")
        found += page["items"]
        cursor = page["next"]

    return found


def history(listener):
    return all_items(listener, "/history")


def tastes(listener):
    return {(it["kind"], it["name"]): it["strength"] for it in all_items(listener, "/taste")}


@contextmanager
def timed(what):
    began = time.monotonic()
    yield
    print(f"{what} took {time.monotonic() - began:.3f} s")
