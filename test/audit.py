"""Reads the built pages as a person would, and compares all that they say with model.py."""
import csv
import functools
import html
import os
import re
import subprocess
from datetime import date
from pathlib import Path

from model import DAY, EXAMPLE, WEEKDAYS, bits, dates_from

MONTHS = "jan feb mar apr may jun jul aug sep oct nov dec".split()
CHANGES = ["opens_at", "closes_at", "no_morning", "no_afternoon"]
NOON = 720


class Language:
    def __init__(self, code, year):
        with open(EXAMPLE / "phrases" / f"{code}.csv", encoding="utf-8") as file:
            self.phrases = dict(csv.reader(file))
        self.code, self.year = code, year
        self.patterns, self.holes = {}, {"hour": r"\d\d", "minute": r"\d\d", "number": r"\d+"}
        self.holes["time"] = self.define("time")
        self.span = self.either(["overnight", "span"], ends=self.holes["time"])
        self.holes["hours"] = f"(?:{self.define('closed')}|{self.listed(self.span)})"
        number = self.either(["first_of_month", "day_of_month"]) + r"(?!\d)"
        self.numbers = f"(?:{self.define('day_range', ends=number)}|{number})"
        one_month = self.define("date", days=self.listed(self.numbers), month=self.either(MONTHS))
        self.date_group = f"(?:{self.define('date_range', ends=one_month)}|{one_month})"
        self.holes["date"] = self.holes["dates"] = self.listed(self.date_group)
        name = self.either(WEEKDAYS)
        self.day_group = f"(?:{self.define('weekday_range', ends=name)}|{name}|{self.define('daily')})"
        self.holes["days"] = self.listed(self.day_group)
        self.change = self.either(CHANGES)
        self.either(["clause", "holidays", "other_dates", "duty", "carried_over"])
        self.define("season", clauses=".+")

    def define(self, phrase, ends=None, **holes):
        """Makes a phrase's pattern, and returns a form without groups for use in other phrases."""
        holes = {**self.holes, "from": ends, "to": ends, **holes}
        parts = re.split(r"\{(\w+)\}", self.phrases[phrase])
        named = "".join(f"(?P<{part}>{holes[part]})" if n % 2 else re.escape(part) for n, part in enumerate(parts))
        self.patterns[phrase] = re.compile(named)
        return re.sub(r"\?P<\w+>", "?:", named)

    def either(self, phrases, **holes):
        return "(?:" + "|".join(self.define(phrase, **holes) for phrase in phrases) + ")"

    def listed(self, item):
        return f"{item}(?:, {item})*"

    def match(self, phrase, text):
        return self.patterns[phrase].fullmatch(text)

    def items(self, item, text, separator=", "):
        found = re.findall(item, text)
        assert separator.join(found) == text, text
        return found

    def time(self, text):
        found = self.match("time", text)
        return int(found["hour"]) * 60 + int(found["minute"])

    def spans(self, text):
        spans = []
        for item in [] if self.match("closed", text) else self.items(self.span, text):
            night = self.match("overnight", item)
            found = night or self.match("span", item)
            spans.append((self.time(found["from"]), self.time(found["to"]) + (DAY if night else 0)))
        return spans

    def minutes(self, text):
        return sum(bits(*span) for span in self.spans(text))

    def dates(self, text):
        days = []
        for group in self.items(self.date_group, text):
            if found := self.match("date_range", group):
                days += dates_from(*self.dates(found["from"]), *self.dates(found["to"]))
                continue
            found = self.match("date", group)
            month = [self.phrases[name] for name in MONTHS].index(found["month"]) + 1
            for item in self.items(self.numbers, found["days"]):
                ends = [int(digits) for digits in re.findall(r"\d+", item)]
                days += [date(self.year, month, n) for n in range(ends[0], ends[-1] + 1)]
        return days

    def weekdays(self, text):
        days = []
        for group in self.items(self.day_group, text):
            ends = [n for n, name in enumerate(WEEKDAYS) if self.phrases[name] in group] or [0, 6]
            days += range(ends[0], ends[-1] + 1)
        return days

    def clause(self, text):
        """Returns the minutes of each weekday that the clause names."""
        found = self.patterns["clause"].match(text)
        spans, usual = self.spans(found["hours"]), self.minutes(found["hours"])
        week = dict.fromkeys(self.weekdays(found["days"]), usual)
        for item in self.items(self.change, text[found.end():].strip(), " "):
            midday = spans[0][1] if len(spans) == 2 else NOON
            if change := self.match("opens_at", item):
                minutes = (usual | bits(0, spans[0][0])) & ~bits(0, self.time(change["time"]))
            elif change := self.match("closes_at", item):
                minutes = (usual | bits(spans[-1][1], DAY)) & bits(0, self.time(change["time"]))
            elif change := self.match("no_morning", item):
                assert not usual & bits(0, 6 * 60), text
                minutes = usual & ~bits(0, midday)
            else:
                change = self.match("no_afternoon", item)
                assert not usual >> 19 * 60, text
                minutes = usual & bits(0, midday)
            week.update(dict.fromkeys(self.weekdays(change["days"]), minutes))
        return week

    def expand(self, lines, year_dates):
        """Follows the page's legend: a later line overrides an earlier one, and duty adds."""
        regular, duty, carried_over = {}, dict.fromkeys(year_dates, 0), 0
        for line in lines:
            if found := self.match("carried_over", line):
                assert self.dates(found["date"]) == year_dates[:1]
                carried_over = bits(0, self.time(found["time"]))
            elif found := self.match("duty", line):
                for day in self.dates(found["dates"]):
                    duty[day] |= self.minutes(found["hours"])
            elif found := self.match("holidays", line) or self.match("other_dates", line):
                regular.update(dict.fromkeys(self.dates(found["dates"]), self.minutes(found["hours"])))
            else:
                season = self.match("season", line)
                days = self.dates(season["dates"]) if season else year_dates
                for clause in season["clauses"].split("; ") if season else [line]:
                    week = self.clause(clause)
                    regular.update({day: week[day.weekday()] for day in days if day.weekday() in week})
        return carried_over, [regular[day] | duty[day] for day in year_dates]


def check_suggestion(directory, language, text, day, town, least, expected):
    """It has to name the `expected` pharmacy, which is `least` minutes away."""
    page, pharmacy, place, hours = re.search(
        r"href='\./(\w+)\.html#(\w+)'>\w+</a>, (.*)<br><span class='hours'>(.*)</span>", text).groups()
    assert pharmacy == expected, (town, day, pharmacy, expected)
    assert page == directory.pharmacies[pharmacy]
    journey = "" if page == town else f" ({language.phrases['travel_time'].format(minutes=least)})"
    assert place == page.upper() + journey, (place, least)
    assert language.minutes(hours) == directory.open_on(pharmacy, day) != 0, (pharmacy, day)


def check_closed_days(directory, language, text, town, closed, routes):
    listed = {}
    others = [route for route in routes if route[1] != closed]
    for dates, cell in re.findall(r"<tr><td>(.*?)</td><td>(.*?)</td></tr>", text):
        for day in language.dates(dates):
            assert day not in listed
            paragraphs = re.findall(r"<p>(.*?)</p>", cell)
            listed[day] = []
            if not any(directory.open_on(p, day) for _, p in others):
                assert paragraphs == [language.phrases["none_open" if closed else "all_shut"]]
                continue
            # Each need gets a suggestion unless the last one meets it or is open by day, or none meets it.
            for meets in (directory.open_on, directory.open_by_day, directory.begun_on):
                if any(meets(last, day) or directory.open_by_day(last, day) for last in listed[day][-1:]):
                    break
                if best := directory.best_of(others, day, meets):
                    label = language.phrases["other_times"] + " " if listed[day] else ""
                    assert paragraphs[0].startswith(label + "<a "), paragraphs[0]
                    check_suggestion(directory, language, paragraphs.pop(0), day, town, *best)
                    listed[day].append(best[1])
            assert not paragraphs
    assert sorted(listed) == [day for day in directory.dates if not closed or not directory.open_by_day(closed, day)]
    return listed


def check_town(directory, language, text, town, routes):
    """Returns the page's suggestions, which have to be the same in each language."""
    sections = re.findall(r"<section id='(\w+)'>(.*?)</section>", text, re.S)
    assert [p for p, _ in sections] == [p for p, t in directory.pharmacies.items() if t == town]
    for pharmacy, section in sections:
        carried_over, days = language.expand(re.findall(r"<li>(.*)</li>", section), directory.dates)
        assert carried_over == directory.begun_on(pharmacy, date(directory.year - 1, 12, 31)) >> DAY
        assert days == [directory.begun_on(pharmacy, day) for day in directory.dates], (pharmacy, language.code)
    return [check_closed_days(directory, language, section, town, pharmacy, routes)
            for pharmacy, section in sections or [(None, text)]]


@functools.cache
def guide_line(directory, language, town, start, end, destination):
    """What the command has to print for a stretch, and the link that a page adds to it."""
    phrases = language.phrases
    phrase, end = ("overnight", end - DAY) if end > DAY else ("span", end)
    times = [phrases["time"].format(hour=f"{time // 60:02}", minute=f"{time % 60:02}") for time in (start, end)]
    span = phrases[phrase].format(**{"from": times[0], "to": times[1]})
    if not destination:
        return f"{span} {phrases['all_shut']}", []
    pharmacy, minutes, is_duty = destination
    there, (address, phone) = directory.pharmacies[pharmacy], directory.contact(pharmacy)
    journey = "" if there == town else f" ({phrases['travel_time'].format(minutes=minutes)})"
    parts = [pharmacy.upper(), address, there.upper() + journey, phone, is_duty and phrases["on_duty"]]
    return f"{span} {' · '.join(filter(None, parts))}", [f"../towns/{there}.html#{pharmacy}"]


def read_calendar(language, text):
    """Returns what each date links to. It has to stand in its month, and under its weekday."""
    targets = {}
    for caption, table in re.findall(r"<caption>(.*?)</caption>(.*?)</table>", text, re.S):
        head, *weeks = re.findall(r"<tr>(.*?)</tr>", table)
        assert re.findall(r"title='(.*?)'", head) == [language.phrases[name] for name in WEEKDAYS]
        cells = [cell for week in weeks for cell in enumerate(re.findall(r"<td>(.*?)</td>", week)) if cell[1]]
        for day, (column, cell) in zip(language.dates(caption), cells, strict=True):
            targets[day], number = re.fullmatch(r"<a href='#(.+)'>(\d+)</a>", cell).groups()
            assert (column, int(number)) == (day.weekday(), day.day), (day, cell)
    return targets


def check_guide(directory, language, text, town, guides):
    """`guides` has the dates of each different guide, in order of their first."""
    top, rest = text.split("<div class='guides'>")
    assert f"</h1>\n<p>{language.phrases['guide_note']}</p>" in top and "<script" not in text
    targets = read_calendar(language, top)
    assert list(targets) == directory.dates
    sections = re.findall(r"<section id='(.+?)'>\n<h2>(.*?)</h2>(.*?)</section>", rest, re.S)
    assert len({anchor for anchor, _, _ in sections}) == len(sections)
    for (anchor, dates, body), (stretches, days) in zip(sections, guides.items(), strict=True):
        assert language.dates(dates) == days and all(targets[day] == anchor for day in days), (town, dates)
        lines = [(re.sub(r"<.*?>", "", item), re.findall(r"href='(.*?)'", item))
                 for item in re.findall(r"<li>(.*)</li>", body)]
        assert lines == [guide_line(directory, language, town, *stretch) for stretch in stretches], (town, dates)


def check_guide_command(directory, folder, code, town, day):
    command = [os.environ["PROGRAM"], "guide", folder, town, "--date", str(day), "--language", code]
    printed = subprocess.run(command, capture_output=True, encoding="utf-8", check=True).stdout
    language, stretches = Language(code, directory.year), directory.guide(directory.by_distance(town), day)
    assert printed.splitlines() == [guide_line(directory, language, town, *each)[0] for each in stretches], (town, day)


def build(directory, folder):
    directory.write(folder)
    command = [os.environ["PROGRAM"], "build", folder, "--year", str(directory.year), "--out", folder / "site"]
    result = subprocess.run(command, capture_output=True, text=True)
    assert result.returncode == 0, result.stderr
    return folder / "site" / str(directory.year)


def check_site(directory, site, towns):
    languages = [Language(code, directory.year) for code in ("de", "fr", "it", "rm")]
    for town in towns:
        routes, stated, guides = directory.by_distance(town), [], {}
        for day in directory.dates:
            guides.setdefault(tuple(directory.guide(routes, day)), []).append(day)
        for language in languages:
            text = Path(site, language.code, "towns", f"{town}.html").read_text(encoding="utf-8")
            stated.append(check_town(directory, language, html.unescape(text), town, routes))
            text = Path(site, language.code, "guides", f"{town}.html").read_text(encoding="utf-8")
            check_guide(directory, language, html.unescape(text), town, guides)
        assert all(facts == stated[0] for facts in stated), town
