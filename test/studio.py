"""What the scripts share: the built server, and the people who call it."""
import http.client
import json
import os
import re
import subprocess
import time

PASSWORD = "a-password"


def wait_for_log(pattern):
    for _ in range(300):
        with open("server.log") as log:
            if found := re.search(pattern, log.read()):
                return found
        time.sleep(0.1)
    raise TimeoutError(f"the server never logged {pattern}")


def start_server():
    settings = {"SMTP": "log", "ADMIN_EMAIL": "admin@example.com", "ADMIN_PASSWORD": PASSWORD}
    with open("server.log", "w") as log:
        return subprocess.Popen(
            [os.environ["PROGRAM"]], env=os.environ | settings, stdout=log, stderr=log
        )


class Person:
    cookie = ""

    def request(self, method, path, body=None, content_type="application/json"):
        connection = http.client.HTTPConnection("127.0.0.1", int(os.environ["PORT"]), timeout=60)
        connection.request(method, path, body, {"content-type": content_type, "cookie": self.cookie})
        reply = connection.getresponse()
        content = reply.read()
        assert reply.status == 200, (path, reply.status, content[:200])
        if cookies := reply.headers.get_all("set-cookie"):
            self.cookie = "; ".join(cookie.split(";")[0] for cookie in cookies)
        return content

    def call(self, export, /, **arguments):
        return json.loads(self.request("POST", f"/_calls/{export}", json.dumps(arguments)))

    def upload(self, pin, picture):
        arguments = json.dumps({"pin": pin, "picture": 1})
        part = '--edge\r\nContent-Disposition: form-data; name="{}"{}\r\n\r\n'.format
        head = part("arguments", "") + arguments + "\r\n" + part("picture", '; filename="a.png"')
        body = head.encode() + picture + b"\r\n--edge--\r\n"
        self.request("POST", "/_calls/pictures/set", body, "multipart/form-data; boundary=edge")


def join(name, team):
    person = Person()
    details = {"name": name, "email": f"{name}@example.com", "password": PASSWORD}
    person.call("account/join", **details, code=None)
    code = wait_for_log(rf'to "{name}@example.com".*\n(?:.*\n)*?.* mail:   (\w+-\w+-\w+)\n')[1]
    person.call("account/join", **details, code=code)
    person.call("teams/choose", team=team)
    return person


def admin():
    person = Person()
    person.call("account/sign_in", email="admin@example.com", password=PASSWORD)
    return person


def new_round(director, roles):
    setup = {"title": "Village", "roles": roles, "thresholds": {}}
    return director.call("directing/create", setup=setup)
