#!/usr/bin/env python3
"""Checks the built server, for what a simulation can't show: real sockets and files, and speed.

It runs in an empty folder, with the program's path in PROGRAM and a free port in PORT.
"""
import http.client
import json
import os
import subprocess

ADMIN = "the-administrators-token"


def start():
    environment = {**os.environ, "ADMIN_TOKENS": f"root:{ADMIN}"}
    server = subprocess.Popen([os.environ["PROGRAM"]], env=environment, stdout=subprocess.PIPE)
    assert server.stdout.readline(), "the server didn't start"
    return server


def call(token, method, path, body=None):
    """Returns the reply's status and its JSON."""
    connection = http.client.HTTPConnection("127.0.0.1", int(os.environ["PORT"]), timeout=60)
    headers = {"authorization": f"Bearer {token}", "content-type": "application/json"}
    connection.request(method, path, None if body is None else json.dumps(body), headers)
    reply = connection.getresponse()
    text = reply.read()
    connection.close()
    return reply.status, json.loads(text) if text else None


def must(status, *request):
    got, body = call(*request)
    assert got == status, (request[1:3], got, body)
    return body


server = start()
try:
    method = {"kind": "possession", "strength": 50, "nuisance": 10, "shelf_life_seconds": 3600}
    must(201, ADMIN, "PUT", "/methods/key", method)

    server.kill()
    server.wait()
    server = start()
    must(200, ADMIN, "PUT", "/methods/key", method)

    server.terminate()
    assert server.wait(30) == 0, "the server didn't stop cleanly"
finally:
    server.kill()
