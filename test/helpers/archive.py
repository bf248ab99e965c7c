"""Starts the built server in the current folder, and calls it."""
import json
import os
import subprocess
import urllib.request

URL = os.environ["URL"]
PASSWORD = "a long password"
admin_token = ""


def environment(**settings):
    return {**os.environ, "ADMIN_NAME": "admin", "ADMIN_PASSWORD": PASSWORD, **settings}


def start_server(add_cleanup, **settings):
    """Returns the server's process once it answers. It logs to server.log."""
    with open("server.log", "a") as log:
        server = subprocess.Popen(
            os.environ["PROGRAM"], env=environment(**settings), stdout=log, stderr=log
        )
    add_cleanup(server.wait)
    add_cleanup(server.terminate)
    retries = ["--retry", "60", "--retry-delay", "1", "--retry-all-errors"]
    subprocess.run(["curl", "-fs", *retries, "-o", os.devnull, f"{URL}/healthz"], check=True)
    return server


def call(method, path, body=None, key=None):
    """Returns the reply's bytes. The caller is the admin, or else the machine that has this key."""
    headers = {"Authorization": f"Bearer {key or admin_token}", "Content-Type": "application/json"}
    data = body and json.dumps(body).encode()
    request = urllib.request.Request(URL + path, data, headers, method=method)
    with urllib.request.urlopen(request) as reply:
        return reply.read()


def log_in():
    global admin_token
    reply = call("POST", "/login", {"name": "admin", "password": PASSWORD})
    admin_token = json.loads(reply)["token"]


def add_key(machine):
    """Returns the reply, which has the key's `id` and its text, `key`."""
    return json.loads(call("POST", f"/machines/{machine}/keys", {"password": PASSWORD}))
