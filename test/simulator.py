"""Makes up a night for two cameras, with noise, aircraft and insects, and keeps the truth.

It shares no code with the program. To write the example files: python3 test/simulator.py examples
"""
import math
import random
import sys
from dataclasses import dataclass, field
from datetime import datetime, timedelta, timezone

DUSK = datetime(2026, 12, 14, 11, tzinfo=timezone.utc)
NIGHT_SECONDS = 7 * 3600
FRAME_SECONDS = 0.04
NOISE = math.radians(0.02)
JITTER_SECONDS = 0.03


def plus(a, b, times=1):
    return [x + y * times for x, y in zip(a, b)]


def dot(a, b):
    return sum(x * y for x, y in zip(a, b))


def unit(a):
    return plus([0, 0, 0], a, 1 / math.hypot(*a))


def turned(x, y, radians):
    return (x * math.cos(radians) - y * math.sin(radians),
            x * math.sin(radians) + y * math.cos(radians))


def position(latitude, longitude, height_km):
    """WGS 84, by way of the reduced latitude."""
    a, b = 6378.137, 6356.752314
    north, east = math.radians(latitude), math.radians(longitude)
    reduced = math.atan(b / a * math.tan(north))
    out = a * math.cos(reduced) + height_km * math.cos(north)
    return [out * math.cos(east), out * math.sin(east),
            b * math.sin(reduced) + height_km * math.sin(north)]


def ra_dec(sight, seconds):
    """J2000, by the Earth rotation angle and the yearly tilt of precession."""
    days = (DUSK - datetime(2000, 1, 1, 12, tzinfo=timezone.utc)).total_seconds() / 86400
    days += seconds / 86400
    x, y = turned(*sight[:2], math.tau * (0.779057273264 + 1.002737811911354 * days))
    z, x = turned(sight[2], x, math.radians(20.0431 / 3600) * days / 365.25)
    return math.degrees(math.atan2(y, x)) % 360, math.degrees(math.atan2(z, math.hypot(x, y)))


@dataclass
class Camera:
    name: str
    place: tuple
    offset: float = 0
    drift: float = 0  # seconds an hour
    jumps: tuple = ()  # for each, the seconds after dusk and how far the clock jumps
    streaks: list = field(default_factory=list)

    def error(self, seconds):
        jumped = sum(size for at, size in self.jumps if at <= seconds)
        return self.offset + self.drift * seconds / 3600 + jumped

    def record(self, rng, event, points):
        """Keeps the (seconds, position) points that are at least 20 degrees up."""
        here = position(*self.place)
        jitter = rng.gauss(0, JITTER_SECONDS)
        rows = []
        for seconds, point in points:
            sight = unit(plus(point, here, -1))
            if dot(sight, unit(here)) > math.sin(math.radians(20)):
                noisy = unit([x + rng.gauss(0, NOISE) for x in sight])
                shown = seconds + self.error(seconds) + jitter
                rows.append((shown, *ra_dec(noisy, seconds)))
        if rows:
            self.streaks.append((rows, event))

    def write(self, path):
        """Returns the event behind each streak, by name."""
        events = {}
        with open(path, "w") as out:
            out.write("# station: %s\n# latitude: %s\n# longitude: %s\n# elevation_m: %g\n"
                      % (self.name, *self.place[:2], self.place[2] * 1000))
            out.write("streak,time,ra,dec\n")
            for number, (rows, event) in enumerate(sorted(self.streaks, key=lambda s: s[0]), 1):
                name = f"{self.name[0]}{number}"
                events[name] = event
                for seconds, ra, dec in rows:
                    time = (DUSK + timedelta(seconds=seconds)).isoformat(timespec="milliseconds")
                    out.write(f"{name},{time.replace('+00:00', 'Z')},{ra:.3f},{dec:.3f}\n")
        return events


@dataclass(eq=False)
class Event:
    kind: str
    begin: list = None
    speed: float = 0


def random_direction(rng):
    return unit([rng.gauss(0, 1) for _ in range(3)])


def meteor(rng, cameras, seconds, shower):
    begin = position(rng.uniform(-35.0, -33.4), rng.uniform(140.5, 142.4), rng.uniform(88, 112))
    up = unit(begin)
    heading, speed = random_direction(rng), rng.uniform(13, 70)
    while dot(heading, up) > -0.2:
        heading = random_direction(rng)
    if shower:  # Parallel paths at one speed make the most convincing chance pairs.
        heading, speed = unit(plus([0, 0, -0.9], up, -1.4)), 35
    frames = max(5, int(rng.uniform(12, 32) / speed / FRAME_SECONDS))
    points = [(seconds + i * FRAME_SECONDS,
               plus(begin, heading, speed * i * FRAME_SECONDS * (1 - 0.03 * (i / frames) ** 2)))
              for i in range(frames + 1)]
    event = Event("meteor", begin, speed)
    for camera in cameras:  # Each camera misses some of the faint ends.
        start, end = rng.randint(0, frames // 5), frames + 1 - rng.randint(0, frames // 5)
        camera.record(rng, event, points[start:end])


def aircraft(rng, cameras, seconds):
    begin = position(rng.uniform(-34.3, -34.1), cameras[0].place[1] + rng.uniform(-0.1, 0.1), 11)
    heading = random_direction(rng)
    heading = unit(plus(heading, unit(begin), -dot(heading, unit(begin))))
    points = [(seconds + i, plus(begin, heading, 0.24 * i)) for i in range(rng.randint(6, 14))]
    cameras[0].record(rng, Event("aircraft"), points)


def insect(rng, cameras, seconds):
    here = position(*cameras[0].place)
    point, points = plus(plus(here, unit(here), 0.005), random_direction(rng), 0.002), []
    heading = random_direction(rng)
    for i in range(rng.randint(6, 12)):
        heading = unit(plus(heading, random_direction(rng), 0.7))
        point = plus(point, heading, 0.004 * FRAME_SECONDS)
        points.append((seconds + i * FRAME_SECONDS, point))
    cameras[0].record(rng, Event("insect"), points)


def night(folder, seed, shared, lone, clutter, offset=0, drift=0, shower_share=0.3, jumps=()):
    """Writes mildura.csv and renmark.csv. `lone` and `clutter` are counts for each camera."""
    rng = random.Random(seed)
    cameras = [Camera("Mildura", (-34.19, 142.16, 0.05)),
               Camera("Renmark", (-34.17, 140.75, 0.02), offset, drift, jumps)]
    for seen_by in [cameras] * shared + [cameras[:1], cameras[1:]] * lone:
        meteor(rng, seen_by, rng.uniform(0, NIGHT_SECONDS), rng.random() < shower_share)
    for camera in cameras:
        for i in range(clutter):
            [aircraft, insect][i % 2](rng, [camera], rng.uniform(0, NIGHT_SECONDS))
    return [camera.write(f"{folder}/{camera.name.lower()}.csv") for camera in cameras]


def cloudy_night(folder, seed, shared, lone):
    """Like night, but meteors are only shared for two hours, and the clock jumps 43 s back after one."""
    rng = random.Random(seed)
    cameras = [Camera("Mildura", (-34.19, 142.16, 0.05)),
               Camera("Renmark", (-34.17, 140.75, 0.02), 41.5, 0.6, [(3600, -43)])]
    for _ in range(shared):
        meteor(rng, cameras, rng.uniform(0, 7200), rng.random() < 0.8)
    for seen_by in [cameras[:1], cameras[1:]] * lone:
        meteor(rng, seen_by, rng.uniform(0, NIGHT_SECONDS), rng.random() < 0.8)
    return [camera.write(f"{folder}/{camera.name.lower()}.csv") for camera in cameras]


if __name__ == "__main__":
    night(sys.argv[1], seed=1, shared=5, lone=1, clutter=2, offset=41.5, drift=0.6)
