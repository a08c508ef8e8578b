"""Makes up a directory, and works out from README.md's rules what its pages have to say.

It shares nothing with the program. Open minutes are the bits of a whole number.
"""
import csv
import functools
import heapq
import itertools
import random
import re
import shutil
from datetime import date, timedelta
from pathlib import Path

EXAMPLE = Path(__file__).resolve().parent.parent / "example"
WEEKDAYS = "mon tue wed thu fri sat sun".split()
CANTONS = ["GR", "TI", "VD", "ZH"]
DAY = 1440
USUAL = ["08:00-18:30", "08:00-12:00 13:30-18:30", "07:45-12:15 14:00-18:00", "05:00-18:30", "08:00-12:00 13:30-21:00"]
UNUSUAL = USUAL + ["closed", "08:00-12:00", "07:45-12:15", "13:30-18:30", "12:00-18:30",
                   "08:00-20:00", "09:00-12:00 13:30-18:30", "00:00-24:00", "20:00-02:00",
                   "06:00-09:00 17:00-22:00", "06:00-09:01", "16:59-22:00"]
DUTY = ["18:30-08:00", "08:00-08:00", "18:00-24:00", "10:00-12:00 17:00-09:00", "18:00-18:00"]
# Every time at which a door can open or shut.
TURNS = sorted({0, DAY} | {int(hour) * 60 + int(minute) for hour, minute in re.findall(r"(\d\d):(\d\d)", str(UNUSUAL + DUTY))})


def bits(start, end):
    return (1 << end) - (1 << start)


def minutes_of(text):
    total = 0
    for span in text.replace("closed", "").split():
        start, end = (int(time[:2]) * 60 + int(time[3:]) for time in span.split("-"))
        total |= bits(start, end if end > start else end + DAY)
    return total


def dates_from(first, last):
    return [first + timedelta(n) for n in range((last - first).days + 1)]


def length(row):
    return row[3] - row[2] if row[2] else timedelta.max


class Directory:
    def __init__(self, seed, year, town_count, pharmacy_count):
        rng = random.Random(seed)
        self.year = year
        self.dates = dates_from(date(year, 1, 1), date(year, 12, 31))
        self.towns = {f"t{n}": rng.choice(CANTONS) for n in range(town_count)}
        ids = list(self.towns)
        # A few large towns have many of the pharmacies, and many towns have none.
        self.pharmacies = {f"p{n}": ids[int(town_count * rng.random() ** 3)] for n in range(pharmacy_count)}
        places = ["CH"] * 5 + CANTONS * 3 + rng.sample(ids, town_count // 3)
        self.holidays = {(rng.choice(self.dates), place) for place in places}
        self.holidays |= {(date(year, 1, 1), "CH"), (date(year - 1, 12, 31), "TI")}
        self.rows = {p: [row for row in self.make_rows(rng) if not self.lacks_holiday(p, row)] for p in self.pharmacies}
        self.duties = {p: self.make_duties(rng) for p in self.pharmacies}
        # The last town is left with no roads. Some journeys take no time, also from a town to itself.
        self.journeys = {(ids[a], ids[b]): rng.randint(0, 12)
                         for a in range(town_count - 1) for b in range(max(a - 9, 0), min(a + 9, town_count - 1))
                         if a != b and rng.random() < 0.2}
        self.journeys.update({(town, town): 0 for town in ids[::3] + ids[-1:]})
        self.roads = {town: {} for town in ids}
        for (a, b), minutes in self.journeys.items():
            self.roads[a][b] = minutes
            self.roads[b][a] = self.journeys.get((b, a), minutes)
        self.known = {}

    def make_rows(self, rng):
        usual = rng.choice(USUAL)
        rows = [(day, usual if rng.random() < 0.75 else rng.choice(UNUSUAL), None, None) for day in WEEKDAYS[:6]]
        rows += [(day, rng.choice(UNUSUAL), None, None) for day in ("sun", "holiday") if rng.random() < 0.15]
        if rng.random() < 0.2:
            return rows + self.make_closure_over_holiday(rng)
        first = self.dates[0] - timedelta(30)
        for _ in range(rng.randint(0, 3)):
            first += timedelta(rng.randint(1, 90))
            last = first + timedelta(rng.randint(30, 100))
            rows += [(day, rng.choice(UNUSUAL), first, last) for day in rng.sample(WEEKDAYS + ["holiday"], 2)]
            inner = first + timedelta(rng.randint(1, 10))
            rows.append(("daily", rng.choice(["closed", "08:00-14:00"]), inner, inner + timedelta(rng.choice([0, 13]))))
            first = last
        return rows

    def make_closure_over_holiday(self, rng):
        """A closed weekday and holiday hours, whose periods are often equal or equally long."""
        day = rng.choice(sorted(day for day, place in self.holidays if place == "CH"))
        return [(days, hours, day - timedelta(rng.randint(0, 1)), day + timedelta(rng.randint(0, 1)))
                for days, hours in [(WEEKDAYS[day.weekday()], "closed"), ("holiday", "10:00-12:00")]]

    def lacks_holiday(self, pharmacy, row):
        """The program has to refuse such a row, which src/directory.tests checks."""
        days, _, first, last = row
        return (days == "holiday" and first and first.year == self.year == last.year
                and not any(self.is_holiday(pharmacy, day) for day in dates_from(first, last)))

    def make_duties(self, rng):
        starts = [rng.choice(self.dates) for _ in range(rng.randint(0, 6))]
        starts += [day - timedelta(3) for day in (self.dates[0], self.dates[-1]) if rng.random() < 0.2]
        return [(rng.choice(DUTY), first, first + timedelta(rng.choice([0, 6]))) for first in starts]

    def contact(self, pharmacy):
        """Its address and phone, either of which may be empty."""
        number = int(pharmacy[1:])
        return f"Gasse {number}" if number % 3 else "", f"081 000 {number:04}" if number % 4 else ""

    def write(self, folder):
        shutil.copytree(EXAMPLE / "phrases", folder / "phrases")
        for name, header, rows in [
            ("towns", "id canton name de fr it rm", [(t, c, t.upper(), "", "", "", "") for t, c in self.towns.items()]),
            ("pharmacies", "id town name address phone", [(p, t, p.upper(), *self.contact(p)) for p, t in self.pharmacies.items()]),
            ("holidays", "date place", sorted(self.holidays)),
            ("hours", "pharmacy days hours from to", [(p, *row) for p in self.rows for row in self.rows[p]]),
            ("duty", "pharmacy hours from to", [(p, *row) for p in self.duties for row in self.duties[p]]),
            ("travel", "from to minutes", [(*pair, minutes) for pair, minutes in self.journeys.items()]),
        ]:
            with open(folder / f"{name}.csv", "w", newline="") as file:
                csv.writer(file).writerows([header.split(), *rows])

    def begun_on(self, pharmacy, day):
        """The minutes of all that begins on this date, counted from its 00:00."""
        if (pharmacy, day) not in self.known:
            self.known[pharmacy, day] = self.regular_on(pharmacy, day)
            for hours, first, last in self.duties[pharmacy]:
                if first <= day <= last:
                    self.known[pharmacy, day] |= minutes_of(hours)
        return self.known[pharmacy, day]

    def is_holiday(self, pharmacy, day):
        town = self.pharmacies[pharmacy]
        return any((day, place) in self.holidays for place in ("CH", self.towns[town], town))

    @functools.cache
    def regular_on(self, pharmacy, day):
        is_holiday = self.is_holiday(pharmacy, day)
        weekday = WEEKDAYS[day.weekday()]
        rows = [row for row in self.rows[pharmacy] if not row[2] or row[2] <= day <= row[3]]
        named = [row for row in rows if row[0] in ("daily", "holiday" if is_holiday else weekday)]
        if not named:
            return 0
        chosen = min(named, key=length)
        closures = [row for row in rows if is_holiday and row[:2] == (weekday, "closed")]
        if all(chosen[2:] == row[2:] or length(chosen) < length(row) for row in closures):
            return minutes_of(chosen[1])
        return 0

    @functools.cache
    def open_on(self, pharmacy, day):
        night = self.begun_on(pharmacy, day - timedelta(1)) >> DAY
        return (self.begun_on(pharmacy, day) | night) & bits(0, DAY)

    def open_by_day(self, pharmacy, day):
        return self.open_on(pharmacy, day) & bits(9 * 60, 17 * 60)

    def by_distance(self, town):
        """Each pharmacy that can be reached, as (minutes, pharmacy), by distance and then as listed."""
        times, queue = {}, [(0, town)]
        while queue:
            minutes, here = heapq.heappop(queue)
            if here not in times:
                times[here] = minutes
                for there, more in self.roads[here].items():
                    heapq.heappush(queue, (minutes + more, there))
        return sorted(((times[t], p) for p, t in self.pharmacies.items() if t in times), key=lambda route: route[0])

    def best_of(self, routes, day, meets):
        """Of the routes whose pharmacy `meets` a need, the nearest, then the longest open, then the first."""
        least = next((minutes for minutes, p in routes if meets(p, day)), None)
        tied = [(minutes, p) for minutes, p in routes if minutes == least and meets(p, day)]
        return max(tied, key=lambda route: bin(self.open_on(route[1], day)).count("1"), default=None)

    def stays_open(self, pharmacy, day, minute):
        """For how many minutes the door is open from this one on. Nothing begins in the next year."""
        in_year = day.year == self.year
        rest = (self.open_on(pharmacy, day) if in_year else self.begun_on(pharmacy, self.dates[-1]) >> DAY) >> minute
        run = (rest ^ (rest + 1)).bit_length() - 1
        return run + (self.stays_open(pharmacy, day + timedelta(1), 0) if minute + run == DAY else 0)

    def destination(self, routes, day, minute):
        """Where to go in this minute, as (pharmacy, travel time, whether it's duty), or None."""
        for minutes, tied in itertools.groupby(routes, key=lambda route: route[0]):
            if candidates := [p for _, p in tied if self.open_on(p, day) >> minute & 1]:
                best = max(candidates, key=lambda p: self.stays_open(p, day, minute))
                regular = self.regular_on(best, day) | self.regular_on(best, day - timedelta(1)) >> DAY
                return best, minutes, not regular >> minute & 1
        return None

    def morning_after(self, begun_on, pharmacy, day):
        """The next date's minutes, of all that `begun_on` gives. Nothing begins in the next year."""
        begun = begun_on(pharmacy, day + timedelta(1)) if day < self.dates[-1] else 0
        return begun | begun_on(pharmacy, day) >> DAY

    def runs_on(self, routes, day, start, destination):
        """For how many minutes past midnight a last stretch that begins at `start` goes on."""
        pharmacy, minutes, is_duty = destination
        regular = self.morning_after(self.regular_on, pharmacy, day)
        night = self.morning_after(self.begun_on, pharmacy, day) & (~regular if is_duty else regular) & bits(0, start)
        for _, nearer in itertools.takewhile(lambda route: route[0] < minutes, routes):
            night &= ~self.morning_after(self.begun_on, nearer, day)
        return (night ^ (night + 1)).bit_length() - 1

    def guide(self, routes, day):
        """The date's stretches, as (start, end, destination)."""
        stretches = []
        for start, end in zip(TURNS, TURNS[1:]):
            destination = self.destination(routes, day, start)
            if stretches and stretches[-1][2] == destination:
                start = stretches.pop()[0]
            if end == DAY and destination:
                end += self.runs_on(routes, day, start, destination)
            stretches.append((start, end, destination))
        return stretches
