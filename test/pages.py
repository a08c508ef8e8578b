#!/usr/bin/env python3
"""Checks every page of several made-up directories, in common and leap years, every link, and the guide command."""
import functools
import re
from pathlib import Path

import audit
from model import Directory

read = functools.cache(lambda path: path.read_text(encoding="utf-8"))

for seed in range(6):
    directory = Directory(seed, year=2027 + seed % 3, town_count=12, pharmacy_count=20)
    site = audit.build(directory, Path(f"seed-{seed}"))
    audit.check_site(directory, site, directory.towns)

    for number, town in enumerate(directory.towns):
        for day in (directory.dates[0], directory.dates[30 * number + seed + 1], directory.dates[-1]):
            audit.check_guide_command(directory, Path(f"seed-{seed}"), ["de", "fr", "it", "rm"][number % 4], town, day)

    for page in site.rglob("*.html"):
        for target, anchor in set(re.findall(r"href='([^'#]*)#?([^']*)'", page.read_text(encoding="utf-8"))):
            linked = read(page.parent / target if target else page)
            assert not anchor or f"id='{anchor}'" in linked, (page, target, anchor)
