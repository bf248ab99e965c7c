"""Servers that stand between the wrapper and the archive, or in its place, and misbehave."""
import contextlib
import http.server
import io
import itertools
import os
import re
import socket
import socketserver
import struct
import threading
from pathlib import Path


@contextlib.contextmanager
def other_server(status, body=b""):
    """Yields the address of a server that isn't the archive, and always gives this reply."""

    class Handler(http.server.BaseHTTPRequestHandler):
        protocol_version = "HTTP/1.1"

        def do_PUT(self):
            self.rfile.read(int(self.headers["Content-Length"]))
            self.send_response(status)
            self.send_header("Location", f"https://localhost{self.path}")
            self.send_header("Content-Length", str(len(body)))
            self.end_headers()
            self.wfile.write(body)

        def log_message(self, *_):
            pass

    with http.server.HTTPServer(("127.0.0.1", 0), Handler) as server:
        threading.Thread(target=server.serve_forever, args=[0.01]).start()
        try:
            yield f"http://127.0.0.1:{server.server_port}"
        finally:
            server.shutdown()


@contextlib.contextmanager
def proxy(*plans):
    """Yields the address of a proxy to the archive, and a list of the connections that it has had.

    Each plan is a function that deals with one connection, and the last one deals with the rest.
    """
    connections = []

    class Handler(socketserver.BaseRequestHandler):
        def handle(self):
            plan = plans[min(len(connections), len(plans) - 1)]
            connections.append(plan)
            with self.request:
                self.request.settimeout(60)
                plan(self.request)

    with socketserver.TCPServer(("127.0.0.1", 0), Handler) as server:
        threading.Thread(target=server.serve_forever, args=[0.01]).start()
        try:
            yield f"http://127.0.0.1:{server.server_address[1]}", connections
        finally:
            server.shutdown()


def forward(client, read=io.BufferedReader.read):
    """Passes a whole request on to the archive, and returns its reply."""
    with client.makefile("rb") as stream:
        head = b"".join(itertools.takewhile(bytes.strip, stream))
        client.sendall(b"HTTP/1.1 100 Continue\r\n\r\n")
        body = read(stream, int(re.search(rb"Content-Length: (\d+)", head)[1]))
    head = head.replace(b"Expect: 100-continue\r\n", b"") + b"Connection: close\r\n\r\n"
    storing = Path(re.search(rb"/jobs/(\w+)", head)[1].decode() + ".storing")  # waits.py reads it.
    storing.touch()
    try:
        with socket.create_connection(("127.0.0.1", int(os.environ["PORT"]))) as archive:
            archive.sendall(head + body)
            return b"".join(iter(lambda: archive.recv(65536), b""))
    finally:
        storing.unlink()


def pass_on(client):
    client.sendall(forward(client))


def reset_on_close(client):
    client.setsockopt(socket.SOL_SOCKET, socket.SO_LINGER, struct.pack("ii", 1, 0))


def reset(client):
    client.recv(10)
    reset_on_close(client)


def cut_request(client, size, end):
    client.recv(size, socket.MSG_WAITALL)
    end(client)


def cut_reply(client, size, end):
    client.sendall(forward(client)[:size])
    end(client)


def refuse(client, status):
    """Replies without reading the body, and so may break the connection too."""
    client.recv(65536)
    client.sendall(b"HTTP/1.1 %d No\r\nContent-Length: 0\r\n\r\n" % status)
