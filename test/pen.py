#!/usr/bin/env python3
"""Plays the built page with a pen. A page test has no pen, so this drives Chromium itself."""
import random
import tempfile
import unittest

from chromium import Tab, serve


class Pen(unittest.TestCase):
    @classmethod
    def setUpClass(cls):
        profile = tempfile.TemporaryDirectory(ignore_cleanup_errors=True)
        cls.addClassCleanup(profile.cleanup)
        cls.tab = Tab(serve(), profile.name)
        cls.addClassCleanup(cls.tab.close)

    def first_crossing(self, kind, holds_space=False):
        """Leads the twist's second thread across its first, and says how it went."""
        tab = self.tab
        tab.open_fresh_twist()
        tab.be_shown(1)
        if kind == "mouse":
            tab.click("Let go")
        tab.point(kind, "Pressed", tab.place(300, 200))
        try:
            tab.wait(1)
            self.assertEqual(tab.texts("#next-step"), [], "the run hasn't started")
            if holds_space:
                tab.key("Down", "Space")
            tab.point(kind, "Moved", tab.place(526, 274))
            tab.wait_for("#pillow .right, #pillow .fault")
        finally:
            tab.point(kind, "Released", tab.place(526, 274))
            tab.key("Up", "Space")

        # The twist asks for over.
        figures = tuple(tab.texts(".figures dd"))
        return {("1 of 3",): "over", ("0 of 3", "1"): "under"}[figures]

    def test_a_pen_starts_the_run_and_goes_under(self):
        self.assertEqual(self.first_crossing("pen"), "under")

    def test_a_pen_goes_over_with_space_held(self):
        self.assertEqual(self.first_crossing("pen", holds_space=True), "over")

    def test_a_mouse_goes_over_with_its_button_held(self):
        self.assertEqual(self.first_crossing("mouse"), "over")

    def tap(self, selector):
        at = self.tab.read(f"""(({{x, y, width, height}}) => ({{x: x + width / 2, y: y + height / 2}}))(
          document.querySelector('{selector}').getBoundingClientRect())""")
        for change in "Pressed", "Released":
            self.tab.point("pen", change, {**at, "clickCount": 1})
        self.tab.wait(1)

    def test_a_pen_pricks_a_pattern_that_a_real_worker_rehearses(self):
        tab = self.tab
        tab.open_fresh_twist()
        self.tap("#prick")
        for hole in "F0 F12 H0 H12 E0 I4 E8 I12".split():
            self.tap(f"#hole-{hole}")
        self.assertEqual(tab.texts(".editor li strong"), ["F0 F12", "H0 H12", "E0 I4 E8 I12"])
        self.tap("#pattern-name")
        tab.call("Input.insertText", text="Cloth")
        self.tap(".editor .primary")
        tab.wait_for("#entry-6", pause=0.1)
        tab.open_fresh_twist()
        tab.wait_for("#entry-6", pause=0.1)
        self.assertEqual(tab.texts("#entry-6 strong"), ["Cloth"])

    def play(self, seed, has_pen):
        """Takes random steps with two hands and the keys, and lists what shows after each."""
        tab, choose = self.tab, random.Random(seed).choice
        tab.open_fresh_twist()
        spots = [tab.place(x, y) for x in (100, 300, 500, 700) for y in (200, 400, 600)]
        pad = tab.read("""(({x, y}) => ({x: x + 40, y: y + 20}))(
          document.getElementById('lift-pad').getBoundingClientRect())""")
        down, is_key_down, shown = {}, False, []

        def use(hand, change, at):
            if has_pen and hand == 1:
                as_pen = {"Start": "Pressed", "Move": "Moved", "End": "Released"}
                tab.point("pen", as_pen[change], at)
            else:
                tab.touch(change, hand, at)

        for _ in range(40):
            step = choose(["touch", "touch", "touch", "move", "hover", "lift key", "escape"])
            hand, at = choose([1, 2]), choose(spots)
            if step == "touch" and hand in down:
                use(hand, "End", down.pop(hand))
            elif step == "touch":
                down[hand] = choose([at, at, pad])
                use(hand, "Start", down[hand])
            elif step == "move" and hand in down and down[hand] != at:
                down[hand] = at

                # Chromium holds a finger's move back until its own next frame.
                tab.read("void (window.moved = new Promise(done => window.onpointermove = done))")
                use(hand, "Move", at)
                tab.read("moved.then(() => {})")
            elif step == "hover" and has_pen and 1 not in down:
                # The button on a pen's barrel can be pressed while it's in the air.
                tab.point("pen", "Moved", at, button="none")
                tab.point("pen", "Pressed", at, button="right")
                tab.point("pen", "Released", at, button="right")
            elif step == "lift key":
                is_key_down = not is_key_down
                tab.key("Down" if is_key_down else "Up", "ArrowUp")
            elif step == "escape":
                tab.key("Down", "Escape")

            tab.wait(1)
            bobbin = tab.read("working.querySelector('.bobbin').getAttribute('transform')")
            shown.append((step, hand, bobbin, bool(tab.texts(".lifted")), tab.texts("#next-step")))

        for hand, at in down.items():
            use(hand, "End", at)
        return shown

    def test_a_pen_does_just_what_a_finger_does_and_nothing_as_it_hovers(self):
        for seed in range(8):
            by_finger = self.play(seed, has_pen=False)
            self.assertEqual({is_lifted for _, _, _, is_lifted, _ in by_finger}, {True, False})
            for by_pen, expected in zip(self.play(seed, has_pen=True), by_finger):
                self.assertEqual(by_pen, expected, f"with seed {seed}")


unittest.main()
