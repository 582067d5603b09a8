#!/usr/bin/env python3
"""Runs the largest round that's allowed through the built server: 99 sketches, 24 roles and a
picture of nearly 10 MB. After a kill and a restart, its results have to match a plain recount."""
import http.client
import json
import os
import random
import re
import struct
import subprocess
import time
import zlib
from collections import Counter
from concurrent.futures import ThreadPoolExecutor

ROLES = [f"Role {letter}" for letter in "ABCDEFGHIJKLMNOPQRSTUVWX"]
NUMBERS = range(1, 100)
GUESSERS, TIMES, MAGNET_ROLES = 8, 2, 3
PASSWORD = "a-password"


def wait_for_log(pattern):
    for _ in range(300):
        with open("server.log") as log:
            if found := re.search(pattern, log.read()):
                return found
        time.sleep(0.1)
    raise TimeoutError(f"the server never logged {pattern}")


def start_server():
    settings = {"SMTP": "log", "ADMIN_EMAIL": "admin@example.com", "ADMIN_PASSWORD": PASSWORD}
    with open("server.log", "w") as log:
        return subprocess.Popen(
            [os.environ["PROGRAM"]], env=os.environ | settings, stdout=log, stderr=log
        )


class Person:
    cookie = ""

    def request(self, method, path, body=None, content_type="application/json"):
        connection = http.client.HTTPConnection("127.0.0.1", int(os.environ["PORT"]), timeout=60)
        connection.request(method, path, body, {"content-type": content_type, "cookie": self.cookie})
        reply = connection.getresponse()
        content = reply.read()
        assert reply.status == 200, (path, reply.status, content[:200])
        if cookies := reply.headers.get_all("set-cookie"):
            self.cookie = "; ".join(cookie.split(";")[0] for cookie in cookies)
        return content

    def call(self, export, /, **arguments):
        return json.loads(self.request("POST", f"/_calls/{export}", json.dumps(arguments)))

    def upload(self, pin, picture):
        arguments = json.dumps({"pin": pin, "picture": 1})
        part = '--edge\r\nContent-Disposition: form-data; name="{}"{}\r\n\r\n'.format
        head = part("arguments", "") + arguments + "\r\n" + part("picture", '; filename="a.png"')
        body = head.encode() + picture + b"\r\n--edge--\r\n"
        self.request("POST", "/_calls/pictures/set", body, "multipart/form-data; boundary=edge")


def join(name, team):
    person = Person()
    details = {"name": name, "email": f"{name}@example.com", "password": PASSWORD}
    person.call("account/join", **details, code=None)
    code = wait_for_log(rf'to "{name}@example.com".*\n(?:.*\n)*?.* mail:   (\w+-\w+-\w+)\n')[1]
    person.call("account/join", **details, code=code)
    person.call("teams/choose", team=team)
    return person


def noisy_png(side):
    def chunk(name, body):
        return struct.pack(">I", len(body)) + name + body + struct.pack(">I", zlib.crc32(name + body))

    pixels = b"".join(b"\0" + random.randbytes(side) for _ in range(side))
    header = chunk(b"IHDR", struct.pack(">IIBBBBB", side, side, 8, 0, 0, 0, 0))
    return b"\x89PNG\r\n\x1a\n" + header + chunk(b"IDAT", zlib.compress(pixels, 0)) + chunk(b"IEND", b"")


def play_round(intended, sheets, picture):
    director = Person()
    director.call("account/sign_in", email="admin@example.com", password=PASSWORD)
    thresholds = {"times": TIMES, "magnet_roles": MAGNET_ROLES}
    setup = {"title": "Everyone", "roles": ROLES, "thresholds": thresholds}
    round_id = director.call("directing/create", setup=setup)

    artist = join("artist", "Art")
    pins = [
        artist.call("sketches/pin", round_id=round_id, number=number, intent={"role": role})
        for number, role in intended.items()
    ]
    artist.upload(pins[0], picture)
    director.call("directing/open", id=round_id, wall=pins)

    def answer(guesser, sheet):
        for pin in pins:
            guesser.call("guessing/choose", pin=pin, role=sheet[pin["number"]])

    guessers = [join(f"guesser{i}", "Audio") for i in range(len(sheets))]
    with ThreadPoolExecutor(len(sheets)) as pool:
        list(pool.map(answer, guessers, sheets))
    director.call("directing/close", id=round_id)
    return director, round_id


def check(results, intended, sheets):
    given = {number: Counter(sheet[number] for sheet in sheets) for number in NUMBERS}
    assert results["counted"] == len(sheets)
    assert [Counter(it["counts"]) for it in results["outcomes"]] == list(given.values())

    def is_taken_for(number, role):
        return role != intended[number] and given[number][role] >= TIMES

    pairs = [
        (a, b)
        for a in NUMBERS
        for b in NUMBERS
        if a < b and is_taken_for(a, intended[b]) and is_taken_for(b, intended[a])
    ]
    flagged = [(it["first"]["number"], it["second"]["number"]) for it in results["pairs"]]
    assert pairs and sorted(flagged) == pairs

    drawn = {role: sorted({intended[n] for n in NUMBERS if is_taken_for(n, role)}) for role in ROLES}
    magnets = {role: others for role, others in drawn.items() if len(others) >= MAGNET_ROLES}
    assert magnets and {it["role"]: it["drawn_from"] for it in results["magnets"]} == magnets
    sizes = [len(it["drawn_from"]) for it in results["magnets"]]
    assert sizes == sorted(sizes, reverse=True)


def main():
    random.seed(1)
    intended = {number: random.choice(ROLES) for number in NUMBERS}
    sheets = [{number: random.choice(ROLES) for number in NUMBERS} for _ in range(GUESSERS)]
    picture = noisy_png(3_150)

    server = start_server()
    try:
        wait_for_log(r"ready \d+")
        director, round_id = play_round(intended, sheets, picture)
        server.kill()
        server.wait()
        server = start_server()
        wait_for_log(r"ready \d+")

        results = director.call("results/of", round_id=round_id)
        check(results, intended, sheets)
        picture_id = results["outcomes"][0]["card"]["picture_id"]
        assert director.request("GET", f"/pictures/{round_id}/{picture_id}") == picture
    finally:
        server.kill()
        server.wait()


if __name__ == "__main__":
    main()
