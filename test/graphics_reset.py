#!/usr/bin/env python3
"""Restarts Chromium's GPU process, and expects each picture back as it was, with nothing touched."""
import os
import sys
import time

sys.dont_write_bytecode = True
from chromium import open_tab

SOLO = "/#plate=AQAAAAAAAAAAAAAACgAAAAICAQICAgIC.U29sbw.82bf4c21"

HELPERS = """
  const unrestored = new Set();
  document.addEventListener("contextrestored", event => unrestored.delete(event.target), true);
  const canvases = () => [...document.querySelectorAll("canvas")];

  // Reading a canvas itself can take it off the GPU, so this reads a copy, over white.
  function pixels(canvas) {
    const pen = new OffscreenCanvas(canvas.width, canvas.height).getContext("2d");
    pen.fillStyle = "white";
    pen.fillRect(0, 0, canvas.width, canvas.height);
    pen.drawImage(canvas, 0, 0);
    return pen.getImageData(0, 0, canvas.width, canvas.height).data;
  }

  // Chromium smooths edges a little differently from one painting to the next, even with no reset.
  // That comes to about 0.1 in 255, on average.
  function isAsItWas(canvas, before) {
    const after = pixels(canvas);
    const difference = after.reduce((sum, byte, i) => sum + Math.abs(byte - before[i]), 0);
    return after.some(byte => byte < 255) && difference / after.length < 0.5;
  }
"""

failures = []


def wait_for(tab, condition):
    deadline = time.monotonic() + 60
    while not tab.run(condition):
        assert time.monotonic() < deadline, f"it never became true that {condition}"
        time.sleep(0.1)


def click(tab, label):
    tab.run(f"[...document.querySelectorAll('button')].find(it => it.innerText == '{label}').click()")


def press(tab, key):
    for kind in ["keyDown", "keyUp"]:
        tab.ask("Input.dispatchKeyEvent", type=kind, key=key, code=key)


def survives_a_reset(tab, screen, count):
    wait_for(tab, f"canvases().length == {count}")
    time.sleep(1)
    words = tab.run("document.body.innerText")
    tab.run("new Promise(requestAnimationFrame).then(() => { before = canvases().map(pixels) })")

    tab.run("canvases().forEach(canvas => unrestored.add(canvas))")
    tab.ask_browser("Browser.crashGpuProcess")
    wait_for(tab, "unrestored.size == 0")
    time.sleep(0.9)
    wrong = tab.run("canvases().filter((canvas, i) => !isAsItWas(canvas, before[i])).length")
    if wrong or tab.run("document.body.innerText") != words:
        failures.append(f"{screen} isn't as it was: {wrong} of its {count} pictures are wrong")


with open_tab(os.environ["SITE"]) as tab:
    tab.ask("Page.enable")
    tab.ask("Page.addScriptToEvaluateOnNewDocument", source=HELPERS)
    tab.ask("Emulation.setEmulatedMedia", features=[{"name": "prefers-reduced-motion", "value": "reduce"}])
    tab.ask("Page.navigate", url=tab.address + SOLO)
    wait_for(tab, "document.querySelector('.order h2')?.innerText == 'Solo'")
    survives_a_reset(tab, "the table", 1)

    # Every canvas of every screen is compared, so a new one is covered too.
    click(tab, "Hint")
    survives_a_reset(tab, "the table with a hint", 1)
    click(tab, "Menu")
    survives_a_reset(tab, "the menu", 1 + 22)
    click(tab, "Change")
    survives_a_reset(tab, "the kitchen", 1 + 26)
    press(tab, "ArrowRight")
    survives_a_reset(tab, "the kitchen's next slice", 1 + 26)
    press(tab, "ArrowUp")
    survives_a_reset(tab, "the kitchen's seats", 1 + 5)

sys.exit("\n".join(failures) or 0)
