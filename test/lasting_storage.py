#!/usr/bin/env python3
# However a floor is stored, and whatever the browser then says about holding it for good, the floor
# is kept, and My floors warns just when there's no promise. A page test's fake would leave out
# the page's own calls to the browser.
import sys, tempfile, time
from support.chromium import open_browser

# What the browser does when it's asked. A promise outlasts a reload.
ANSWERS = {
    "yes": "localStorage.promised = 'yes'; return true",
    "no": "return false",
    "a failure": "throw new TypeError('No storage')",
    "nothing": "return new Promise(() => {})",
}

FAKE = """
window.asked = 0
StorageManager.prototype.persisted = async () => !!localStorage.promised
StorageManager.prototype.persist = async () => { asked += 1; %s }
"""


def expect(what, found, wanted):
    if found != wanted:
        failures.append(f"{case}: {what} was {found}, and not {wanted}")


def reload(tab):
    browser.value(tab, "window.is_old = true")
    browser.call("Page.reload", tab)
    browser.wait_for(tab, "!window.is_old && !!document.querySelector('.ledger')")


def wait_for_dialogs(tab, count):
    browser.wait_for(tab, f"document.querySelectorAll('dialog').length == {count}")


def look(tab, floors, asked, is_warned):
    browser.click(tab, "My floors")
    browser.wait_for(tab, "!!document.querySelector('.gallery canvas, .gallery .empty')")
    time.sleep(0.3)
    expect("the count of floors", browser.value(tab, "document.querySelectorAll('.gallery li').length"), floors)
    expect("the count of requests", browser.value(tab, "asked"), asked)
    expect("the warning", browser.value(tab, "document.body.innerText.includes('safe copy')"), is_warned)
    expect("an error", browser.value(tab, "document.body.innerText.includes('went wrong')"), False)
    browser.click(tab, "Close")


def keep(tab, is_replacing=False):
    browser.click(tab, "Keep")
    browser.type_name(tab, "Mine")
    browser.click(tab, "Keep it")
    if is_replacing:
        browser.click(tab, "Replace")
    wait_for_dialogs(tab, 0)


def import_file(tab):
    browser.click(tab, "My floors")
    wait_for_dialogs(tab, 1)
    field = browser.call("Runtime.evaluate", tab, expression="document.querySelector('input[type=file]')")
    browser.call("DOM.setFileInputFiles", tab, files=[gift], objectId=field["result"]["objectId"])
    wait_for_dialogs(tab, 0)


def export_gift(folder):
    tab = browser.open_tab()
    keep(tab)
    browser.click(tab, "My floors")
    gift = browser.download(tab, "Export Mine", folder)
    browser.call("Page.close", tab)
    return gift


def try_answer(store, answer):
    tab = browser.open_tab()
    browser.call("Storage.clearDataForOrigin", tab, origin=browser.url, storageTypes="all")
    browser.call("Page.enable", tab)
    browser.call("Page.addScriptToEvaluateOnNewDocument", tab, source=FAKE % ANSWERS[answer])
    reload(tab)
    look(tab, floors=0, asked=0, is_warned=False)

    is_at_risk = answer != "yes"
    store(tab)
    look(tab, floors=1, asked=1, is_warned=is_at_risk)
    reload(tab)
    look(tab, floors=1, asked=0, is_warned=is_at_risk)

    # It asks again only if it has no promise yet, even just after a reload.
    reload(tab)
    for times in (1, 2):
        keep(tab, is_replacing=True)
        look(tab, floors=1, asked=times if is_at_risk else 0, is_warned=is_at_risk)
    browser.call("Page.close", tab)


failures = []
with open_browser() as browser, tempfile.TemporaryDirectory() as folder:
    gift = export_gift(folder)
    for store in (keep, import_file):
        for answer in ANSWERS:
            case = f"After {store.__name__} and {answer}"
            try_answer(store, answer)
sys.exit("\n".join(failures) or None)
