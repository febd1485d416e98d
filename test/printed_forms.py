#!/usr/bin/env python3
"""Prints consent forms to PDF in Chromium, and reads what's on each sheet. A scene can't do this,
since it doesn't split a page into sheets."""
import base64
import json
import os
import re
import shutil
import subprocess
import tempfile
import time
import unicodedata
import zlib
from datetime import datetime, timezone

from server import LOGIN, URL, running

LETTER, A4 = (8.5, 11), (8.27, 11.69)


class Browser:
    """One tab, driven through Chromium's DevTools protocol."""

    def __init__(self, program, folder):
        # It only opens this app, and its own sandbox can't start in most containers.
        flags = ["--headless", "--no-sandbox", "--no-proxy-server", "--lang=en-US", "--remote-debugging-pipe"]
        command = ["sh", "-c", 'exec "$@" 3<&0 4>&1 >/dev/null 2>&1', "sh", program, f"--user-data-dir={folder}"]
        self.process = subprocess.Popen(command + flags, stdin=subprocess.PIPE, stdout=subprocess.PIPE)
        self.unread, self.session = b"", {}
        tab = self.send("Target.createTarget", url="about:blank")
        self.session = self.send("Target.attachToTarget", flatten=True, **tab)

    def send(self, method, **params):
        self.process.stdin.write(json.dumps({"id": 1, "method": method, "params": params} | self.session).encode() + b"\0")
        self.process.stdin.flush()
        while True:
            while b"\0" not in self.unread:
                self.unread += self.process.stdout.read1() or exit("Chromium stopped.")
            message, self.unread = self.unread.split(b"\0", 1)
            if "id" in (reply := json.loads(message)):
                assert "result" in reply, reply
                return reply["result"]

    def evaluate(self, script):
        reply = self.send("Runtime.evaluate", expression=script, awaitPromise=True, returnByValue=True)
        assert "exceptionDetails" not in reply, reply
        return reply["result"].get("value")

    def visit(self, path, selector):
        self.send("Page.navigate", url=URL + path)
        wait_for(selector, lambda: self.evaluate(f"!!document.querySelector('{selector}')"))

    def call(self, export, **arguments):
        request = {"method": "POST", "headers": {"content-type": "application/json"}, "body": json.dumps(arguments)}
        is_ok, body = self.evaluate(f"fetch('/_calls/{export}', {json.dumps(request)}).then(async r => [r.ok, await r.text()])")
        assert is_ok, f"{export}: {body}"
        return json.loads(body or "null")

    def print(self, paper):
        return base64.b64decode(self.send("Page.printToPDF", paperWidth=paper[0], paperHeight=paper[1])["data"])

    def close(self):
        self.process.stdin.close()  # Chromium exits when its pipe closes.
        self.process.wait()


def wait_for(what, is_ready):
    for _ in range(3000):
        try:
            if is_ready():
                return
        except OSError:
            pass
        time.sleep(0.02)
    raise SystemExit(f"Gave up waiting for {what}.")


def squeezed(text):
    """A line may wrap anywhere, so text is compared without its spaces."""
    return "".join(unicodedata.normalize("NFKC", text).split())


def sheets_of(pdf):
    """Returns the text of each sheet. It reads only the kind of PDF that Chromium writes."""
    objects = dict(re.findall(rb"(\d+) 0 obj\n(.*?)\nendobj", pdf, re.S))

    def stream(holder, key):
        header, data = objects[re.search(rb"/%s (\d+) 0 R" % key, holder)[1]].split(b"stream\n", 1)
        return (zlib.decompressobj().decompress(data) if b"/FlateDecode" in header else data).decode("latin-1")

    def letters_of(font):
        table, letters = stream(font, b"ToUnicode").split("endcodespacerange")[1], {}
        for first, last, text in re.findall(r"^<(\w+)> (?:<(\w+)> )?<(\w+)>$", table, re.M):
            for i in range(int(last or first, 16) - int(first, 16) + 1):
                code = (int(text, 16) + i).to_bytes(len(text) // 2, "big")
                letters[f"{int(first, 16) + i:0{len(first)}X}"] = code.decode("utf-16-be")
        return letters

    def text_of(page):
        fonts = {name.decode(): letters_of(objects[n]) for name, n in re.findall(rb"/(F\d+) (\d+) 0 R", page)}
        text = ""
        for font, glyphs in re.findall(r"/(F\d+) [\d.]+ Tf|<(\w+)> Tj", stream(page, b"Contents")):
            if font:
                letters = fonts[font]
            width = len(next(iter(letters)))
            text += "".join(letters.get(glyphs[i : i + width], "?") for i in range(0, len(glyphs), width))
        return squeezed(text)

    return [text_of(body) for body in objects.values() if re.match(rb"<</Type /Page\b", body)]


def terms_of(title, line_count):
    wording = "\n".join(f"Clause {i + 1}." for i in range(line_count))
    threshold = {"comparison": "more_than", "share": "1/2"}
    return {"title": title, "lessee": "Bar K Ranch", "rent": "$18 an acre", "length": "5 years", "wording": wording, "threshold": threshold}


def propose(tract_id, terms):
    return browser.call("leases/propose", tract_id=tract_id, terms=terms, issued_on="2026-11-01")


def print_forms(lease_id, paper=LETTER):
    browser.visit(f"/leases/{lease_id}/forms", ".signing")
    return sheets_of(browser.print(paper))


def check_signed_sheet(sheets, signer, facts, version=1, issued="Nov 1, 2026"):
    [sheet] = [sheet for sheet in sheets if squeezed(f"Signature of {signer}") in sheet]

    # The signature line may name the owner, but that doesn't say whose share it is.
    rest = sheet.replace(squeezed(f"Signature of {signer}"), "")
    for fact in facts + [f"I agree to version {version} of", "I decline.", f"version {version}, issued {issued}"]:
        assert squeezed(fact) in rest, f"“{fact}” isn't on the sheet that's signed, which has: {sheet}"


def check_dees_form():
    tract_id = browser.call("tracts/add", parcel={"name": "Creek"})
    browser.call("shares/add", tract_id=tract_id, name="Dee Elk", share="2/3")
    facts = ["Grazing", "Creek", "Dee Elk"]
    for line_count in [1, 14, 16, 20, 120]:
        terms = terms_of("Grazing", line_count)
        lease_id = propose(tract_id, terms)
        sheets = print_forms(lease_id)
        check_signed_sheet(sheets, "Dee Elk", facts)
        assert line_count > 1 or len(sheets) == 1
        assert squeezed(terms["wording"]) in "".join(sheets)

    today = datetime.now(timezone.utc).date()
    browser.call("leases/revise", id=lease_id, today=str(today), change={"was": terms, "now": terms | {"rent": "$20"}})
    check_signed_sheet(print_forms(lease_id), "Dee Elk", facts, 2, f"{today:%b} {today.day}, {today.year}")


def check_every_place_for_a_break():
    """The wording ends on each line of a sheet in turn, and then is as long as it may be. One of the
    owners has the longest names and address, a guardian, and a yes that's awaiting signature."""
    title, tract, ward, guardian = (f"{word} ".ljust(100, "W") for word in ["Hay", "Butte", "Cal", "Ruth"])
    tract_id = browser.call("tracts/add", parcel={"name": tract, "location": "Sec. 14 " * 25})
    browser.call("pasting/add_all", tract_id=tract_id, pasted=f"{ward}\t1/2\t\t\t{'Road ' * 40}\nBen Crow\t1/4")
    ward_id = browser.call("tracts/one", id=tract_id)["holdings"][0]["owner_id"]
    seen, named = {"owner_id": ward_id, "change_count": 0}, {"name": guardian, "capacity": "guardian"}
    browser.call("representatives/appoint", seen=seen, representative=named, day="2026-11-01")
    for line_count in [*range(1, 45), 3900]:
        lease_id = propose(tract_id, terms_of(title, line_count))
        asked = {"lease_id": lease_id, "version": 1, "owner_id": ward_id, "answer_count": 0}
        report = {"outcome": "agrees", "method": "phone", "day": "2026-12-01"}
        browser.call("outreach/record", asked=asked, report=report, paper="unsigned")
        for paper in [LETTER, A4]:
            sheets = print_forms(lease_id, paper)
            check_signed_sheet(sheets, f"{guardian}, guardian", [title, tract, ward])
            check_signed_sheet(sheets, "Ben Crow", [title, tract, "Ben Crow"])
            assert not any(squeezed(ward) in sheet and "BenCrow" in sheet for sheet in sheets)


chromium = next(filter(None, map(shutil.which, ["chromium", "chromium-browser", "google-chrome"])), None)
if chromium is None:
    with open(os.environ["SKIP_FILE"], "w") as reason:
        reason.write("Chromium isn't on the PATH.")
    raise SystemExit

with tempfile.TemporaryDirectory(ignore_cleanup_errors=True) as profile, running():
    browser = Browser(chromium, profile)
    try:
        browser.visit("/", "form")
        browser.call("account/sign_in", **LOGIN)
        check_dees_form()
        check_every_place_for_a_break()
    finally:
        browser.close()
