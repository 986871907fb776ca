#!/usr/bin/env python3
"""Leaves the built page in ways that a page test can't: by Back, to a copy that Chromium froze, and
by killing the whole browser."""
import tempfile
import time
import unittest

from chromium import WATCHED, Tab, serve

ADDRESS = serve()


class Leaving(unittest.TestCase):
    def setUp(self):
        profile = tempfile.TemporaryDirectory(ignore_cleanup_errors=True)
        self.addCleanup(profile.cleanup)
        self.profile = profile.name
        self.start()
        self.addCleanup(lambda: self.tab.close())

    def start(self):
        self.tab = Tab(ADDRESS, self.profile)
        self.tab.open(is_fresh=False)

    def be_shown(self, threads):
        for _ in range(threads):
            self.tab.click("Show me")
            self.tab.wait_for("#next-step")

    def press(self, selector):
        self.tab.read(f"document.querySelector('{selector}').click()")
        self.tab.wait(1)

    def status(self):
        return self.tab.texts("aside [role=status]")[0].split(".")[0]

    def comes_to(self, read, expected):
        for _ in range(100):
            if read() == expected:
                break
            time.sleep(0.1)
        self.assertEqual(read(), expected)

    def back(self):
        self.tab.send("Runtime.evaluate", expression="history.back()")
        self.tab.receive(lambda message: message.get("method") == "Page.frameNavigated")
        time.sleep(0.5)

    def test_a_copy_that_back_leads_to_shows_the_newer_threads_still_and_silent(self):
        tab = self.tab
        tab.call("Page.addScriptToEvaluateOnNewDocument", source=WATCHED)
        tab.open(is_fresh=False)
        self.press("nav [aria-label=Spider]")
        self.be_shown(1)
        tab.read("notes = 0; window.is_the_older_copy = true")
        time.sleep(3)  # Chromium doesn't freeze a page that's still writing to IndexedDB.
        tab.visit(ADDRESS.replace("127.0.0.1", "localhost") + "icon.svg")
        tab.open(is_fresh=False)
        self.be_shown(4)
        before = tab.shapes()

        self.back()
        self.back()
        self.assertTrue(tab.read("window.is_the_older_copy"))
        self.comes_to(self.status, "Thread 6 of 6")
        self.assertEqual(tab.read("moving()"), [])
        tab.wait(20)
        self.assertEqual((tab.shapes(), tab.read("notes")), (before, 0))

        self.be_shown(1)
        tab.open(is_fresh=False)
        self.assertEqual(self.status(), "Every thread is laid")
        self.assertEqual(tab.texts(".figures dd"), ["18 of 18"])

    def kill_after_five_seconds(self):
        time.sleep(5)
        self.tab.kill()
        self.start()

    def use_up_the_prompt_write(self):
        """Chromium writes a site's localStorage to disk five seconds after its first change, and
        then about once a minute. So it's after this that a kill would lose something."""
        self.tab.read("localStorage.setItem('changed', Date.now())")
        time.sleep(6)

    def zigzag(self, out, back, lifts):
        self.tab.click("Let go")
        for arrow, frames, lift in zip([out, back, out], [42, 34, 29], lifts):
            keys = [arrow, "ArrowUp"] if lift == "o" else [arrow]
            for key in keys:
                self.tab.key("Down", key)
            self.tab.wait(frames)
            for key in keys:
                self.tab.key("Up", key)
        self.tab.wait_for("#next-step")

    def keep_cloth(self):
        self.press("#prick")
        for hole in "F0 F12 H0 H12 E0 I4 E8 I12".split():
            self.press(f"#hole-{hole}")
        self.tab.read("document.getElementById('pattern-name').focus()")
        self.tab.call("Input.insertText", text="Cloth")
        self.press(".editor .primary")
        self.tab.wait_for("#entry-6", pause=0.1)

    def test_stars_threads_help_and_patterns_outlast_a_killed_browser(self):
        self.use_up_the_prompt_write()
        self.zigzag("ArrowLeft", "ArrowRight", "uuu")
        self.zigzag("ArrowRight", "ArrowLeft", "ouo")
        self.tab.click("Pull the pins")
        self.kill_after_five_seconds()
        self.comes_to(lambda: self.tab.texts("#best-0, #next-step"), ["★★★", "Make it a doily"])

        self.use_up_the_prompt_write()
        self.keep_cloth()
        self.press("nav [aria-label=Spider]")
        self.be_shown(5)
        before = self.tab.shapes()
        self.kill_after_five_seconds()
        self.comes_to(lambda: (self.status(), self.tab.shapes()), ("Thread 6 of 6", before))
        self.assertEqual(len(self.tab.texts("aside .note")), 1)
        self.tab.wait_for("#entry-6", pause=0.1)
        self.assertEqual(self.tab.texts("#best-0, #entry-6 strong"), ["★★★", "Cloth"])


unittest.main()
