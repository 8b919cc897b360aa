#!/usr/bin/env python3
"""Prints passes for a crew of 48 from the built server, which has no mail, and reads the PDFs."""
import base64
import json
import pathlib
import re
import shutil
import subprocess
import zlib

from harness import PASSWORD, URL, Client, eventually, running_server, start_voyage

TRAINEES = 48
PAPER_INCHES = {"A4": (8.27, 11.69), "Letter": (8.5, 11)}
CODE = r"(?:[2-9A-Z]{4}-){3}[2-9A-Z]{4}"


class Browser:
    """One tab of Chromium, which takes DevTools commands on file 3 and answers on file 4."""

    def __init__(self):
        program = next(filter(shutil.which, ["chromium", "chromium-browser", "google-chrome"]))
        flags = "--headless --no-sandbox --remote-debugging-pipe --user-data-dir=profile"
        command = f"exec {program} {flags} 3<&0 4>&1 >chromium.log 2>&1"
        self.process = subprocess.Popen(command, shell=True, stdin=subprocess.PIPE, stdout=subprocess.PIPE)
        self.session = {}
        tab = self.send("Target.createTarget", url="about:blank")
        self.session = self.send("Target.attachToTarget", flatten=True, **tab)

    def send(self, method, **params):
        command = {"id": 1, "method": method, "params": params} | self.session
        self.process.stdin.write(json.dumps(command).encode() + b"\0")
        self.process.stdin.flush()
        while True:
            message = json.loads(b"".join(iter(lambda: self.process.stdout.read(1) or b"\0", b"\0")))
            if "id" in message:
                assert "result" in message, message
                return message["result"]

    def run(self, script):
        return self.send("Runtime.evaluate", expression=script)["result"].get("value")

    def text_with(self, words):
        text = self.run("document.body?.innerText") or ""
        assert words in text, text
        return text


def sheets_of(pdf):
    """Returns each sheet's text, with no spaces. It only reads PDFs as Chromium writes them."""
    objects = dict(re.findall(rb"(\d+) 0 obj\n(.*?)\nendobj", pdf, re.S))

    def stream(owner, key):
        head, body = objects[re.search(key + rb" (\d+) 0 R", owner)[1]].split(b"stream\n", 1)
        return (zlib.decompress(body) if b"/FlateDecode" in head else body).decode("latin-1")

    def letters_of(font):
        letters = {}
        for line in stream(font, b"/ToUnicode").split("endcodespacerange")[1].splitlines():
            if numbers := re.findall(r"<(\w+)>", line):
                text = bytes.fromhex(numbers[-1]).decode("utf-16-be")
                for offset, glyph in enumerate(range(int(numbers[0], 16), int(numbers[-2], 16) + 1)):
                    letters[glyph] = text[:-1] + chr(ord(text[-1]) + offset)
        return letters

    def text_of(sheet):
        fonts = {name.decode(): objects[number] for name, number in re.findall(rb"/(F\d+) (\d+) 0 R", sheet)}
        text = ""
        for font, glyphs in re.findall(r"/(F\d+) [\d.]+ Tf|<(\w+)> Tj", stream(sheet, b"/Contents")):
            if font:
                letters, digits = letters_of(fonts[font]), 2 if b"/Type3" in fonts[font] else 4
            text += "".join(letters.get(int(glyph, 16), "") for glyph in re.findall("." * digits, glyphs))
        return "".join(text.split())

    return [text_of(body) for body in objects.values() if body.startswith(b"<</Type /Page\n")]


def check_printout(pdf, names, codes):
    sheets = sheets_of(pdf)
    assert len(sheets) <= TRAINEES / 3, f"it took {len(sheets)} sheets"

    # Each sheet has to be whole passes, and nothing else.
    whole_pass = (
        r"BOARDINGPASS(\w+?)(?:Fore|Main|Mizzen)WatchFullship·HalcyonKindwordsbeforeCork"
        rf"Goto{re.escape(URL)}Press“Ihaveaboardingpass”,andtype({CODE})"
        r"Fromthenon,signinas\w+Thecodeworksonce,until[\w,]+:\d\d(?:[AP]M)?"
    )
    for sheet in sheets:
        assert re.fullmatch(f"(?:{whole_pass})+", sheet), sheet
    printed = re.findall(whole_pass, "".join(sheets))
    assert printed == [(name.replace(" ", ""), code) for name, code in zip(names, codes, strict=True)]


def make_passes(browser):
    """The server draws the first screen, and its buttons do nothing until the page's script has come."""
    browser.run("[...document.querySelectorAll('button')].find(it => /Make passes/.test(it.innerText))?.click()")
    return re.findall(CODE, browser.text_with("Back to the crew"))


def print_passes(officer, browser):
    voyage = start_voyage(officer)
    names = [f"Trainee {n:02}" for n in range(TRAINEES)]
    names[31] = "W" * 100
    for i, watch in enumerate(officer.call("crew/list", voyage_id=voyage)["watches"]):
        lines = "\n".join(reversed(names[16 * i : 16 * i + 16]))
        officer.call("crew/add", voyage_id=voyage, watch_id=watch["id"], list=lines, names_only=True)

    name, value = officer.cookie.split("=", 1)
    browser.send("Network.setCookie", url=URL, name=name, value=value, path="/", secure=name.startswith("__"))
    browser.send("Page.navigate", url=f"{URL}/voyages/{voyage}/crew")
    codes = eventually(lambda: make_passes(browser))
    for paper, (width, height) in PAPER_INCHES.items():
        print(f"Printing on {paper}")
        pdf = browser.send("Page.printToPDF", paperWidth=width, paperHeight=height)["data"]
        check_printout(base64.b64decode(pdf), names, codes)

    browser.send("Page.reload")
    assert not re.search(CODE, eventually(lambda: browser.text_with("Has a working pass")))
    for name, code in zip(names, codes):
        trainee = Client()
        trainee.call("gangway/board", code=code, password=PASSWORD)
        assert trainee.call("account/me")["name"] == name
    return codes


with running_server(DATA="data") as admin:
    chromium = Browser()
    try:
        used_codes = print_passes(admin, chromium)
    finally:
        chromium.process.terminate()
        chromium.process.wait()

files = [pathlib.Path("server.log"), *pathlib.Path("data").rglob("*")]
written = b"".join(file.read_bytes() for file in files if file.is_file()).upper().replace(b"-", b"")
assert b"TRAINEE 47" in written
assert not any(code.replace("-", "").encode() in written for code in used_codes)
