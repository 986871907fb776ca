#!/usr/bin/env python3
"""Leaves the built page, and comes back. A page test can't see an animation, go Back to a copy
that's been frozen or kill the whole browser, so this drives Chromium itself."""
import tempfile
import time
import unittest

from chromium import WATCHED, Tab, serve

ADDRESS = serve()


class Leaving(unittest.TestCase):
    def setUp(self):
        profile = tempfile.TemporaryDirectory(ignore_cleanup_errors=True)
        self.addCleanup(profile.cleanup)
        self.profile = profile.name
        self.start()
        self.addCleanup(lambda: self.tab.close())

    def start(self):
        self.tab = Tab(ADDRESS, self.profile)
        self.tab.open()

    def press(self, selector):
        self.tab.read(f"document.querySelector('{selector}').click()")
        self.tab.wait(1)

    def status(self):
        return self.tab.texts("aside [role=status]")[0].split(".")[0]

    def comes_to(self, read, expected):
        for _ in range(100):
            if read() == expected:
                break
            time.sleep(0.1)
        self.assertEqual(read(), expected)

    def come_back(self):
        """Leaves the page, and checks that it opens again on the same pillow, still and silent."""
        tab = self.tab
        before = tab.shapes()
        tab.open()
        self.assertEqual(tab.read("animations"), [])
        tab.wait(20)
        self.assertEqual(tab.shapes(), before)
        self.assertEqual(tab.read("notes"), 0)

    def test_a_piece_comes_back_still_and_silent_at_every_stage(self):
        tab = self.tab
        tab.add_script(WATCHED)
        tab.be_shown(1)
        self.come_back()

        # This thread is still running as the page is left.
        tab.click("Show me")
        tab.wait_for("#pillow .ping")
        tab.wait(5)
        self.come_back()
        tab.click("Carry on")
        tab.wait_for("#next-step")
        self.come_back()
        tab.click("Pull the pins")
        tab.wait(1)
        self.assertIn("pull", " ".join(tab.read("moving()")))
        self.assertEqual(tab.read("notes"), 6)
        tab.wait_for("#next-step")
        self.come_back()
        self.assertEqual(tab.texts("#next-step"), ["Make it a doily"])

    def back(self):
        self.tab.send("Runtime.evaluate", expression="history.back()")
        self.tab.receive(lambda message: message.get("method") == "Page.frameNavigated")
        time.sleep(0.5)

    def test_a_copy_that_back_leads_to_shows_the_newer_threads_still_and_silent(self):
        tab = self.tab
        tab.add_script(WATCHED)
        tab.open()
        self.press("nav [aria-label=Spider]")
        tab.be_shown(1)
        tab.read("notes = 0; window.is_the_older_copy = true")
        time.sleep(3)  # Chromium doesn't freeze a page that's still writing to IndexedDB.
        tab.visit(ADDRESS.replace("127.0.0.1", "localhost") + "icon.svg")
        tab.open()
        tab.be_shown(4)
        before = tab.shapes()

        self.back()
        self.back()
        self.assertTrue(tab.read("window.is_the_older_copy"))
        self.comes_to(self.status, "Thread 6 of 6")
        self.assertEqual(tab.read("moving()"), [])
        tab.wait(20)
        self.assertEqual((tab.shapes(), tab.read("notes")), (before, 0))

        tab.be_shown(1)
        tab.open()
        self.assertEqual(self.status(), "Every thread is laid")
        self.assertEqual(tab.texts(".figures dd"), ["18 of 18"])

    def kill_after_five_seconds(self):
        time.sleep(5)
        self.tab.kill()
        self.start()

    def use_up_the_prompt_write(self):
        """Chromium writes a site's localStorage to disk five seconds after its first change, and
        then about once a minute. So it's after this that a kill would lose something."""
        self.tab.read("localStorage.setItem('changed', Date.now())")
        time.sleep(6)

    def zigzag(self, out, back, lifts):
        self.tab.click("Let go")
        for arrow, frames, lift in zip([out, back, out], [42, 34, 29], lifts):
            keys = [arrow, "ArrowUp"] if lift == "o" else [arrow]
            for key in keys:
                self.tab.key("Down", key)
            self.tab.wait(frames)
            for key in keys:
                self.tab.key("Up", key)
        self.tab.wait_for("#next-step")

    def keep_cloth(self):
        self.press("#prick")
        for hole in "F0 F12 H0 H12 E0 I4 E8 I12".split():
            self.press(f"#hole-{hole}")
        self.tab.read("document.getElementById('pattern-name').focus()")
        self.tab.call("Input.insertText", text="Cloth")
        self.press(".editor .primary")
        self.tab.wait_for("#entry-6", pause=0.1)

    def test_stars_threads_help_and_patterns_outlast_a_killed_browser(self):
        self.use_up_the_prompt_write()
        self.zigzag("ArrowLeft", "ArrowRight", "uuu")
        self.zigzag("ArrowRight", "ArrowLeft", "ouo")
        self.tab.click("Pull the pins")
        self.kill_after_five_seconds()
        self.comes_to(lambda: self.tab.texts("#best-0, #next-step"), ["★★★", "Make it a doily"])

        self.use_up_the_prompt_write()
        self.keep_cloth()
        self.press("nav [aria-label=Spider]")
        self.tab.be_shown(5)
        before = self.tab.shapes()
        self.kill_after_five_seconds()
        self.comes_to(lambda: (self.status(), self.tab.shapes()), ("Thread 6 of 6", before))
        self.assertEqual(len(self.tab.texts("aside .note")), 1)
        self.tab.wait_for("#entry-6", pause=0.1)
        self.assertEqual(self.tab.texts("#best-0, #entry-6 strong"), ["★★★", "Cloth"])


unittest.main()
