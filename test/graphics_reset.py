#!/usr/bin/env python3
"""Restarts Chromium's GPU process, and expects each picture back as it was, with nothing touched."""
import os
import sys
import time

sys.dont_write_bytecode = True
from chromium import open_tab

SOLO = "/#plate=AQAAAAAAAAAAAAAACgAAAAICAQICAgIC.U29sbw.82bf4c21"

HELPERS = """
  const unrestored = new Set();
  document.addEventListener("contextrestored", event => unrestored.delete(event.target), true);
  const canvases = () => [...document.querySelectorAll("canvas")];

  // Reading a canvas itself can take it off the GPU, so this reads a copy.
  function picture(canvas) {
    const pen = new OffscreenCanvas(canvas.width, canvas.height).getContext("2d");
    pen.drawImage(canvas, 0, 0);
    const bytes = pen.getImageData(0, 0, canvas.width, canvas.height).data;
    return bytes.some(byte => byte) ? bytes.reduce((sum, byte) => (sum * 31 + byte) | 0) : "blank";
  }
"""

failures = []


def wait_for(tab, condition):
    deadline = time.monotonic() + 60
    while not tab.run(condition):
        assert time.monotonic() < deadline, f"it never became true that {condition}"
        time.sleep(0.1)


def click(tab, label):
    tab.run(f"[...document.querySelectorAll('button')].find(it => it.innerText == '{label}').click()")


def press(tab, key):
    for kind in ["keyDown", "keyUp"]:
        tab.ask("Input.dispatchKeyEvent", type=kind, key=key, code=key)


def look(tab):
    pictures = tab.run("new Promise(requestAnimationFrame).then(() => canvases().map(picture))")
    return pictures, tab.run("document.body.innerText")


def survives_a_reset(tab, screen, count):
    wait_for(tab, f"canvases().length == {count}")
    time.sleep(1)
    before = look(tab)

    tab.run("canvases().forEach(canvas => unrestored.add(canvas))")
    tab.ask_browser("Browser.crashGpuProcess")
    wait_for(tab, "unrestored.size == 0")
    time.sleep(0.9)
    after = look(tab)
    wrong = sum(one != other or other == "blank" for one, other in zip(before[0], after[0]))
    if wrong or after != before:
        failures.append(f"{screen} isn't as it was: {wrong} of its {count} pictures are wrong")


with open_tab(os.environ["SITE"]) as tab:
    tab.ask("Page.enable")
    tab.ask("Page.addScriptToEvaluateOnNewDocument", source=HELPERS)
    tab.ask("Emulation.setEmulatedMedia", features=[{"name": "prefers-reduced-motion", "value": "reduce"}])
    tab.ask("Page.navigate", url=tab.address + SOLO)
    wait_for(tab, "document.querySelector('.order h2')?.innerText == 'Solo'")
    survives_a_reset(tab, "the table", 1)

    # Every canvas of every screen is compared, so a new one is covered too.
    click(tab, "Hint")
    survives_a_reset(tab, "the table with a hint", 1)
    click(tab, "Menu")
    survives_a_reset(tab, "the menu", 1 + 22)
    click(tab, "Change")
    survives_a_reset(tab, "the kitchen", 1 + 26)
    press(tab, "ArrowRight")
    survives_a_reset(tab, "the kitchen's next slice", 1 + 26)
    press(tab, "ArrowUp")
    survives_a_reset(tab, "the kitchen's seats", 1 + 5)

sys.exit("\n".join(failures) or 0)
