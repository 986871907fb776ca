#!/usr/bin/env python3
"""Leaves the built page in ways that a page test can't: by Back, to a copy that Chromium froze."""
import tempfile
import time
import unittest

from chromium import WATCHED, Tab, serve

ADDRESS = serve()


class Leaving(unittest.TestCase):
    def setUp(self):
        profile = tempfile.TemporaryDirectory(ignore_cleanup_errors=True)
        self.addCleanup(profile.cleanup)
        self.tab = Tab(ADDRESS, profile.name)
        self.addCleanup(lambda: self.tab.close())
        self.tab.open(is_fresh=False)

    def be_shown(self, threads):
        for _ in range(threads):
            self.tab.click("Show me")
            self.tab.wait_for("#next-step")

    def choose(self, pattern):
        self.tab.read(f"document.querySelector('nav [aria-label={pattern}]').click()")
        self.tab.wait(1)

    def status(self):
        return self.tab.texts("aside [role=status]")[0].split(".")[0]

    def back(self):
        self.tab.read("history.back()")
        self.tab.receive(lambda message: message.get("method") == "Page.frameNavigated")
        time.sleep(0.5)

    def test_a_copy_that_back_leads_to_shows_the_newer_threads_still_and_silent(self):
        tab = self.tab
        tab.call("Page.addScriptToEvaluateOnNewDocument", source=WATCHED)
        tab.open(is_fresh=False)
        self.choose("Spider")
        self.be_shown(1)
        tab.read("notes = 0; window.is_the_older_copy = true")
        tab.visit(ADDRESS.replace("127.0.0.1", "localhost") + "icon.svg")
        tab.open(is_fresh=False)
        self.be_shown(4)
        before = tab.shapes()

        self.back()
        self.back()
        self.assertTrue(tab.read("window.is_the_older_copy"))
        self.assertEqual(self.status(), "Thread 6 of 6")
        self.assertEqual(tab.read("moving()"), [])
        tab.wait(20)
        self.assertEqual((tab.shapes(), tab.read("notes")), (before, 0))

        self.be_shown(1)
        tab.open(is_fresh=False)
        self.assertEqual(self.status(), "Every thread is laid")
        self.assertEqual(tab.texts(".figures dd"), ["18 of 18"])


unittest.main()
