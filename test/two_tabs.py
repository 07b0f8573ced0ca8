#!/usr/bin/env python3
# Two tabs keep a floor under one name at the same moment. Just one may store it, and the other must
# ask first. A page test finishes each tab's step before the next, so this drives Chromium itself.
import sys
from support.chromium import open_browser

ROUNDS = 5


def race(browser, tabs, name):
    for tab in tabs:
        browser.click(tab, "Keep")
        browser.type_name(tab, name)

    # Both are held at the shelf's lock, and then let go together.
    browser.value(tabs[0], "void navigator.locks.request('floors/', () => new Promise(go => window.go = go))")
    browser.wait_for(tabs[0], "!!window.go")
    for tab in tabs:
        browser.click(tab, "Keep it")
    browser.wait_for(tabs[0], "navigator.locks.query().then(locks => locks.pending.length == 2)")
    browser.value(tabs[0], "go(); delete window.go")

    dialogs = "document.querySelectorAll('dialog').length"
    for tab in tabs:
        browser.wait_for(tab, f"{dialogs} != 1")
    asking = [tab for tab in tabs if browser.value(tab, dialogs) == 2]
    if len(asking) != 1:
        sys.exit(f"{len(asking)} of the two tabs asked before storing {name}")
    browser.click(asking[0], "Don't replace")
    browser.wait_for(asking[0], f"{dialogs} == 1")
    browser.click(asking[0], "Cancel")


with open_browser() as browser:
    tabs = [browser.open_tab() for _ in range(2)]
    for number in range(ROUNDS):
        race(browser, tabs, f"Race {number}")
