#!/usr/bin/env python3
"""Undoes and redoes from every text field, in each way that the browser has of doing so."""
import itertools
import sys

sys.dont_write_bytecode = True

from support.browser import open_site

FIELDS = "[...document.querySelectorAll('input, textarea')].filter(it => /^text/.test(it.type))"

# All that's written, the list of mirrored words, the card, and whether Undo and Redo are dimmed.
STATE = f"""[
  {FIELDS}.map(it => it.value),
  document.querySelector('.rewordings')?.textContent,
  [...document.querySelectorAll('.sheet text')].map(it => it.textContent),
  [...document.querySelectorAll('.tools > button')].map(it => it.disabled),
]"""

CTRL, SHIFT = 2, 8


def by_keys(tab, command):
    key, held = ("z", CTRL) if command == "undo" else ("Z", CTRL | SHIFT)
    tab.press(key, code="KeyZ", windowsVirtualKeyCode=90, modifiers=held)


def by_browser_menu(tab, command):
    tab.press("Unidentified", commands=[command])


# An extension can do this, and the page gets no warning of it.
def by_script(tab, command):
    tab.run(f"document.execCommand('{command}')")
    tab.settle()


def check_field(tab, at, later_change):
    def focus():
        tab.run(f"{FIELDS}[{at}].focus()")

    focus()
    tab.run(f"{FIELDS}[{at}].select()")
    tab.call("Input.insertText", text=f"left {at}")
    for button in later_change:
        tab.click(button)
    after = tab.run(STATE)
    tab.click("Undo")
    before = tab.run(STATE)
    tab.click("Redo")

    for way in [by_keys, by_browser_menu, by_script]:
        for command, start, wanted in [("undo", after, before), ("redo", before, after)]:
            focus()
            way(tab, command)
            if way is not by_keys and tab.run(STATE) == start:
                tab.click(command.title())
            assert tab.run(STATE) == wanted, f"{command} {way.__name__} in field {at}"


with open_site() as tab:
    count = tab.run(f"{FIELDS}.length")
    assert count == 23, count
    changes = itertools.cycle([["Mirror everything"], ["New", "Sample: Serpentine steps"]])
    for at, change in zip(range(count), changes):
        check_field(tab, at, change)
