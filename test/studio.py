"""What the scripts share: the built server, the people who call it, and the steps of a round."""
import http.client
import json
import os
import re
import subprocess
import time
from concurrent.futures import ThreadPoolExecutor

PASSWORD = "a-password"


def wait_for_log(pattern):
    for _ in range(300):
        with open("server.log") as log:
            if found := re.search(pattern, log.read()):
                return found
        time.sleep(0.1)
    raise TimeoutError(f"the server never logged {pattern}")


class Server:
    """The built server, which is ready for calls throughout a `with` block."""

    def __enter__(self):
        self.start()
        return self

    def __exit__(self, *_):
        self.kill()

    def start(self):
        settings = {"SMTP": "log", "ADMIN_EMAIL": "admin@example.com", "ADMIN_PASSWORD": PASSWORD}
        with open("server.log", "w") as log:
            self.process = subprocess.Popen(
                [os.environ["PROGRAM"]], env=os.environ | settings, stdout=log, stderr=log
            )
        try:
            wait_for_log(r"ready \d+")
        except BaseException:
            self.kill()
            raise

    def kill(self):
        self.process.kill()
        self.process.wait()

    def kill_and_restart(self):
        self.kill()
        self.start()


class Person:
    cookie = ""

    def request(self, method, path, body=None, content_type="application/json"):
        connection = http.client.HTTPConnection("127.0.0.1", int(os.environ["PORT"]), timeout=60)
        connection.request(method, path, body, {"content-type": content_type, "cookie": self.cookie})
        reply = connection.getresponse()
        content = reply.read()
        assert reply.status == 200, (path, reply.status, content[:200])
        if cookies := reply.headers.get_all("set-cookie"):
            self.cookie = "; ".join(cookie.split(";")[0] for cookie in cookies)
        return content

    def call(self, export, /, **arguments):
        return json.loads(self.request("POST", f"/_calls/{export}", json.dumps(arguments)))

    def upload(self, pin, picture):
        arguments = json.dumps({"pin": pin, "picture": 1})
        part = '--edge\r\nContent-Disposition: form-data; name="{}"{}\r\n\r\n'.format
        head = part("arguments", "") + arguments + "\r\n" + part("picture", '; filename="a.png"')
        body = head.encode() + picture + b"\r\n--edge--\r\n"
        self.request("POST", "/_calls/pictures/set", body, "multipart/form-data; boundary=edge")


def join(name, team):
    person = Person()
    details = {"name": name, "email": f"{name}@example.com", "password": PASSWORD}
    person.call("account/join", **details, code=None)
    code = wait_for_log(rf'to "{name}@example.com".*\n(?:.*\n)*?.* mail:   (\w+-\w+-\w+)\n')[1]
    person.call("account/join", **details, code=code)
    person.call("teams/choose", team=team)
    return person


def admin():
    person = Person()
    person.call("account/sign_in", email="admin@example.com", password=PASSWORD)
    return person


def new_round(director, roles, follows=None, **thresholds):
    setup = {"title": "Village", "roles": roles, "thresholds": thresholds}
    return director.call("directing/create", follows=follows, setup=setup)


def pin_all(artist, round_id, intended, originals={}):
    """`intended` has each sketch's role, and `originals` what each redraw is of, by number."""
    intents = {n: {"role": role, "redraw_of": originals.get(n)} for n, role in intended.items()}
    return [artist.call("sketches/pin", round_id=round_id, number=n, intent=intents[n]) for n in intents]


def play_out(director, round_id, pins, sheets):
    """Opens a round, has everyone answer at once, and closes it. `sheets` has each guesser's roles
    by number."""

    def answer(guesser):
        for pin in pins:
            guesser.call("guessing/choose", pin=pin, role=sheets[guesser][pin["number"]])

    director.call("directing/open", id=round_id, wall=pins)
    with ThreadPoolExecutor(len(sheets)) as pool:
        list(pool.map(answer, sheets))
    director.call("directing/close", id=round_id)
