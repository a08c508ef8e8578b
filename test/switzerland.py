#!/usr/bin/env python3
"""Builds a directory as large as Switzerland's, and checks a sample of its pages."""
import time
from pathlib import Path

import audit
from model import Directory

directory = Directory(seed=1, year=2027, town_count=2100, pharmacy_count=1800)
start = time.monotonic()
site = audit.build(directory, Path("switzerland"))
seconds = time.monotonic() - start
print(f"2,100 towns and 1,800 pharmacies took {seconds:.1f} s")
assert seconds < 60

assert len(list(site.glob("*/towns/*.html"))) == len(list(site.glob("*/guides/*.html"))) == 4 * 2100
audit.check_site(directory, site, ["t1", "t2099", *list(directory.towns)[50::200]])
audit.check_guide_command(directory, Path("switzerland"), "de", "t1050", directory.dates[-1])
