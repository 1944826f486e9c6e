"""What the scripts here need to start the built server and call it. PROGRAM is that server, and PORT
is a free port."""
import contextlib
import http.client
import itertools
import json
import os
import subprocess
import time

PASSWORD = "a long password"
PORT = int(os.environ["PORT"])

# One address would run out of sign-ups, and of ports to connect from.
SOURCES = itertools.cycle([f"127.0.0.{number}" for number in range(2, 202)])


@contextlib.contextmanager
def serving(data):
    settings = {"DATA": data, "WRITER_NAME": "writer", "WRITER_PASSWORD": PASSWORD}
    server = subprocess.Popen(
        [os.environ["PROGRAM"]],
        env=os.environ | settings,
        stdout=subprocess.PIPE,
        stderr=subprocess.DEVNULL,
    )
    try:
        assert server.stdout.readline(), "the server didn't start"
        yield
    finally:
        server.terminate()
        server.wait()


def call(method, path, body=None, token=None, expect=200):
    connection = http.client.HTTPConnection("127.0.0.1", PORT, 60, (next(SOURCES), 0))
    headers = {"Content-Type": "application/json"}
    if token:
        headers["Authorization"] = f"Bearer {token}"
    connection.request(method, path, None if body is None else json.dumps(body), headers)
    response = connection.getresponse()
    reply = json.loads(response.read())
    connection.close()
    assert response.status == expect, (method, path, response.status, reply)
    return reply


def name(number):
    return f"{number:040}"


def join(number):
    login = {"name": name(number), "password": PASSWORD}
    return call("POST", "/join", login, expect=201)["token"]


def log_in_writer():
    return call("POST", "/login", {"name": "writer", "password": PASSWORD})["token"]


def approve(writer, number):
    call("PUT", f"/sponsors/{name(number)}/approval", {"approved": True}, writer)


def timestamp(seconds):
    return time.strftime("%Y-%m-%dT%H:%M:%SZ", time.gmtime(seconds))


def open_issue(writer, closes_at="2999-01-01T00:00:00Z"):
    issue = {"title": "Issue", "reserve": 0.5, "closes_at": closes_at}
    return "/issues/" + call("POST", "/issues", issue, writer, 201)["id"]
