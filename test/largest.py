#!/usr/bin/env python3
"""Sends the largest logs that are allowed to the built server, kills it, and checks what it kept
against Python's own statistics. Then it withdraws the largest uploads from a large survey."""
import json
import math
import random
import statistics
from concurrent.futures import ThreadPoolExecutor
from fractions import Fraction

from survey import get, newest_id, start, upload, withdraw

MAX_READINGS = 20_000
HEADER = "scale,reading,category,mass_kg,note\n"
PADDING = "n" * 120  # With the longest scale name, this brings a log close to the 4 MiB allowed.

# Each category's code, and the mean and deviation of its masses, in tenths of a kilogram.
CATEGORIES = {
    "adult_male": ("M", 880, 120),
    "adult_female": ("F", 720, 90),
    "child": ("C", 330, 50),
    "carry_on_bag": ("B", 70, 45),
}


def draw_log(scale, masses, rng):
    lines = [HEADER]
    for number in range(MAX_READINGS):
        name = rng.choices(list(CATEGORIES), weights=[9, 8, 2, 1])[0]
        code, mean, deviation = CATEGORIES[name]
        mass = min(max(round(rng.gauss(mean, deviation)), mean // 2 if code != "B" else 1), mean * 3)
        masses[name].append(mass)
        lines.append(f"{scale:-<64},{number},{code},{mass // 10}.{mass % 10},{PADDING}\n")
    return "".join(lines)


def check_figures(masses, is_bag_published):
    published = []
    for figures in json.loads(get("/categories"))["categories"]:
        sample = masses[figures["category"]]
        mean = statistics.mean(sample)
        required = math.ceil((1.96 * statistics.stdev(sample) / (0.01 * mean)) ** 2)
        is_enough = len(sample) >= required
        assert figures["count"] == len(sample) and figures["required"] == required, figures
        assert figures["still_needed"] == max(required - len(sample), 0), figures
        assert figures["standard_mass_kg"] == (math.ceil(mean / 10) if is_enough else None), figures
        published.append(is_enough)
    assert published == [True, True, True, is_bag_published]
    check_adult_masses(masses)


def check_adult_masses(masses):
    adults = masses["adult_male"], masses["adult_female"]
    men, women = (Fraction(sum(sample), 10 * len(sample)) for sample in adults)
    for percent in range(101):
        exact = (percent * men + (100 - percent) * women) / 100
        assert json.loads(get(f"/adult-mass?male_percent={percent}"), parse_float=Fraction) == {
            "male_percent": percent,
            "mean_kg": Fraction(math.floor(100 * exact + Fraction(1, 2)), 100),
            "standard_mass_kg": math.ceil(exact),
        }, percent


def count_listed_rejections(upload_id):
    count, cursor = 0, ""
    while cursor is not None:
        assert "Rejected lines" in get(f"/reports/{upload_id}?from={cursor}")
        report = json.loads(get(f"/uploads/{upload_id}?from={cursor}"))
        count, cursor = count + len(report["rejections"]), report["next"]
    return count


def check_look_alikes():
    """Each line has a scale of its own, with the longest name that can have a look-alike."""
    lines = [f"{scale:064},1,M,80.0,{PADDING}\n" for scale in range(MAX_READINGS)]
    assert upload(HEADER + "".join(lines[1:]) + "1,1,M,80.0,\n") == "bad_log"
    assert upload(HEADER + "".join(lines)) == (MAX_READINGS, 0, 0)
    assert withdraw(newest_id())[0] == (MAX_READINGS, 0, 0)


def check_withdrawals(masses, rng):
    """Brings the survey to 500,000 weighings, and adds those that stay counted to `masses`."""
    while sum(map(len, masses.values())) < 500_000 - MAX_READINGS:
        scale = f"H{sum(map(len, masses.values()))}"
        assert upload(draw_log(scale, masses, rng)) == (MAX_READINGS, 0, 0)

    def log_of(mass):
        return HEADER + "".join(f"{'P' * 64},{n},M,{mass},{PADDING}\n" for n in range(MAX_READINGS))

    assert upload(log_of("176.0")) == (MAX_READINGS, 0, 0)
    in_pounds = newest_id()
    assert upload(log_of("80.0")) == (0, 0, MAX_READINGS)
    corrected = newest_id()
    changes, seconds = withdraw(in_pounds)
    assert changes == (MAX_READINGS, 0, MAX_READINGS) and seconds < 5, (changes, seconds)

    # All these repeats become rejected lines at once, which is more than a change may usually write.
    assert upload(log_of("90.0")) == (0, 0, MAX_READINGS)
    for _ in range(17):
        assert upload(log_of("80.0")) == (0, MAX_READINGS, 0)
    assert withdraw(corrected)[0] == (MAX_READINGS, 0, MAX_READINGS)
    masses["adult_male"] += [900] * MAX_READINGS


def main():
    rng = random.Random(1)
    masses = {name: [] for name in CATEGORIES}
    logs = [draw_log(f"G{gate}", masses, rng) for gate in range(3)]
    server = start()
    try:
        # Each log is sent twice at once.
        with ThreadPoolExecutor(6) as pool:
            tallies = sorted(pool.map(upload, logs + logs))
        assert tallies == [(0, MAX_READINGS, 0)] * 3 + [(MAX_READINGS, 0, 0)] * 3, tallies

        check_look_alikes()

        # These are the costliest files to parse.
        assert upload(HEADER + "\n" * 4_190_000) == (0, 0, 0)
        assert upload(HEADER + "," * 4_190_000) == (0, 0, 1)
        assert upload(HEADER + "mass_kg" * 598_000) == "bad_log"
        assert upload(HEADER + "x\n" * 2_095_000) == "too_many_readings"
        assert upload(HEADER + ("," * 208 + "\n") * MAX_READINGS) == (0, 0, MAX_READINGS)

        server.kill()
        server.wait()
        server = start()
        check_figures(masses, is_bag_published=False)
        assert count_listed_rejections(newest_id()) == MAX_READINGS
        assert "Refused" in get("/") and len(get("/categories.csv").splitlines()) == 5

        check_withdrawals(masses, rng)
        server.kill()
        server.wait()
        server = start()
        check_figures(masses, is_bag_published=True)
        assert count_listed_rejections(newest_id()) == MAX_READINGS

        server.terminate()
        assert server.wait(30) == 0
    finally:
        server.kill()


main()
