#!/usr/bin/env python3
"""Checks every page of several made-up directories, in common and leap years, and every link."""
import re
from pathlib import Path

import audit
from model import Directory

for seed in range(6):
    directory = Directory(seed, year=2027 + seed % 3, town_count=12, pharmacy_count=20)
    site = audit.build(directory, Path(f"seed-{seed}"))
    audit.check_site(directory, site, directory.towns)

    for page in site.rglob("*.html"):
        for target, anchor in set(re.findall(r"href='([^'#]*)#?([^']*)'", page.read_text(encoding="utf-8"))):
            linked = (page.parent / target).read_text(encoding="utf-8")
            assert not anchor or f"id='{anchor}'" in linked, (page, target, anchor)
