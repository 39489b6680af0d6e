"""Starts the built server and calls it as a survey lead, for the scripts here and in slow/."""
import json
import os
import subprocess
import time
import urllib.error
import urllib.request

URL = os.environ["URL"]
TOKEN = "a-long-token-for-ann"


def start():
    settings = {**os.environ, "LEAD_TOKENS": f"ann:{TOKEN}"}
    server = subprocess.Popen([os.environ["PROGRAM"]], env=settings, stdout=subprocess.PIPE)
    assert server.stdout.readline(), "the server didn't start"
    return server


def get(path):
    with urllib.request.urlopen(URL + path, timeout=60) as response:
        return response.read().decode()


def upload(log):
    """Returns how many readings were counted, repeated and rejected, or else the error's code."""
    part = '--edge\r\ncontent-disposition: form-data; name="{}"{}\r\n\r\n{}\r\n'
    fields = {"station": "OSL", "season": "winter", "route_type": "domestic"}
    body = "".join(part.format(name, "", value) for name, value in fields.items())
    body += part.format("log", '; filename="gate.csv"', log) + "--edge--\r\n"
    headers = {
        "authorization": f"Bearer {TOKEN}",
        "content-type": "multipart/form-data; boundary=edge",
    }
    request = urllib.request.Request(URL + "/uploads", body.encode(), headers)
    began = time.monotonic()
    try:
        with urllib.request.urlopen(request, timeout=60) as response:
            reply = json.load(response)
    except urllib.error.HTTPError as refusal:
        return json.load(refusal)["error"]
    print(f"{len(body):,} bytes took {time.monotonic() - began:.2f} s")
    return reply["counted"], reply["repeated"], reply["rejected"]


def newest_id():
    return json.loads(get("/uploads"))["uploads"][0]["id"]


def withdraw(upload_id, idempotency_key=None):
    """Returns how many weighings were removed, kept and added, and the seconds that it took."""
    headers = {"authorization": f"Bearer {TOKEN}", "content-type": "application/json"}
    if idempotency_key:
        headers["idempotency-key"] = idempotency_key
    path = f"/uploads/{upload_id}/withdrawal"
    request = urllib.request.Request(URL + path, b'{"reason": "Faulty scale"}', headers)
    began = time.monotonic()
    with urllib.request.urlopen(request, timeout=1_800) as response:
        reply = json.load(response)
    seconds = time.monotonic() - began
    print(f"a withdrawal took {seconds:.2f} s")
    return (reply["removed"], reply["kept"], reply["added"]), seconds
