#!/usr/bin/env python3
"""Kills the browser while a coach is at work, as a flat battery would, and opens it again."""
import sys
import time

sys.dont_write_bytecode = True

from support.browser import new_device

STEPS = "document.querySelectorAll('.plan .lobe').length"

with new_device() as start_browser:
    with start_browser() as tab:
        tab.click("Split in two")
        assert tab.run(STEPS) == 13

        # Chromium waits for at least five seconds before it writes its local storage to disk.
        time.sleep(4)

    with start_browser() as tab:
        tab.wait_for(f"{STEPS} === 13")
