#!/usr/bin/env python3
# Exports floors that have awkward names. A page test's downloads never reach a disk, which is where
# a name can turn out to be too long.
import os, sys, tempfile
from support.chromium import open_browser

NAMES = ["श्री" * 21, "🇬🇧" * 32, "👩‍👩‍👧‍👦" * 40, "e" + "\u0301" * 1279, "花" * 40, "...", "a/b:c"]

with open_browser() as browser:
    tab = browser.open_tab()
    for name in NAMES:
        browser.click(tab, "Keep")
        browser.type_name(tab, name)
        browser.click(tab, "Keep it")
        browser.wait_for(tab, "!document.querySelector('dialog')")
        browser.click(tab, "My floors")
        with tempfile.TemporaryDirectory() as folder:
            path = browser.download(tab, f"Export {name}", folder)
            with open(path, "rb") as file:
                if not path.endswith(".floor") or name.encode() not in file.read():
                    sys.exit(f"{name} was exported wrongly, as {os.path.basename(path)}")
        browser.click(tab, "Close")
