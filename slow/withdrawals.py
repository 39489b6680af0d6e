#!/usr/bin/env python3
"""Withdraws a bad upload whose numbers have since been sent millions of times. This takes minutes,
so the gate doesn't run it. Run it after `stet build`, with the scenes' names to run only some."""
import json
import os
import random
import sys
import tempfile
import time
from concurrent.futures import ThreadPoolExecutor
from pathlib import Path

ROOT = Path(__file__).resolve().parent.parent
os.environ.setdefault("PROGRAM", str(ROOT / "tmp" / "main"))
os.environ.setdefault("PORT", "8080")
os.environ["URL"] = f"http://127.0.0.1:{os.environ['PORT']}"
sys.path.insert(0, str(ROOT / "test"))

from survey import get, newest_id, start, upload, withdraw

HEADER = "scale,reading,category,mass_kg\n"
CHANGES = (20_000, 0, 19_710)


def log_of(count, mass):
    return HEADER + "".join(f"G1,{number},M,{mass}\n" for number in range(1, count + 1))


def send_growing_logs(count, step):
    """Sends a log in pounds, whose id it returns, and then the scale's whole log as it grows."""
    assert upload(log_of(20_000, "176.0")) == (20_000, 0, 0)
    in_pounds = newest_id()
    for day in range(1, count + 1):
        assert upload(log_of(step * day, "80.0")) == (0, 0, step * day)
    return in_pounds


def mens_mass():
    return json.loads(get("/categories/adult_male/standard-mass"))["standard_mass_kg"]


def women_counted():
    return json.loads(get("/categories"))["categories"][1]["count"]


def send_woman(number):
    """Returns whether she was counted. The only other answer that's allowed is 503."""
    outcome = upload(f"{HEADER}Z,{number},F,70.0\n")
    assert outcome in [(1, 0, 0), "unavailable"], outcome
    return outcome == (1, 0, 0)


def alone(server):
    in_pounds = send_growing_logs(730, 27)
    assert withdraw(in_pounds)[0] == CHANGES and mens_mass() == 80


def beside_an_upload(server):
    in_pounds = send_growing_logs(365, 54)
    with ThreadPoolExecutor() as pool:
        withdrawal = pool.submit(withdraw, in_pounds)
        time.sleep(0.5)
        is_counted = send_woman(1)
        assert withdrawal.result()[0] == CHANGES
    assert mens_mass() == 80 and women_counted() == is_counted


def beside_everything(server):
    """Uploads, reads and another withdrawal arrive at random, and the store has upkeep to do."""
    assert upload(f"{HEADER}Y,1,C,30.0\n") == (1, 0, 0)
    child = newest_id()
    in_pounds = send_growing_logs(730, 27)

    # A store of this size puts off its upkeep until after it has started.
    server.restart()

    with ThreadPoolExecutor(64) as pool:
        withdrawal = pool.submit(withdraw, in_pounds, idempotency_key="a-key-for-the-withdrawal")
        second = pool.submit(lambda: time.sleep(random.uniform(0, 5)) or withdraw(child))
        uploads = []
        while not withdrawal.done():
            uploads.append(pool.submit(send_woman, len(uploads) + 1))
            began = time.monotonic()
            assert mens_mass() in [176, 80] and time.monotonic() - began < 5
            time.sleep(random.uniform(0, 2))

        assert withdrawal.result()[0] == CHANGES and second.result()[0] == (1, 0, 0)
        women = sum(each.result() for each in uploads)

    server.restart()
    assert mens_mass() == 80 and women_counted() == women
    assert withdraw(in_pounds, idempotency_key="a-key-for-the-withdrawal")[0] == CHANGES


class Server:
    def __enter__(self):
        self.process = start()
        return self

    def __exit__(self, *_):
        self.process.kill()
        self.process.wait()

    def restart(self):
        self.__exit__()
        self.__enter__()


def main():
    scenes = {scene.__name__: scene for scene in [alone, beside_an_upload, beside_everything]}
    for name in sys.argv[1:] or scenes:
        with tempfile.TemporaryDirectory() as os.environ["DATA"], Server() as server:
            scenes[name](server)
        print(f"{name} passed")


main()
