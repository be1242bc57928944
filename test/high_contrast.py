#!/usr/bin/env python3
"""Looks at the page's pixels in a light and a dark high-contrast theme."""

import collections
import concurrent.futures
import itertools
import json
import math
import os
import pathlib
import sys

sys.dont_write_bytecode = True
from support import chromium

BACKGROUNDS = {"light": (255, 255, 255), "dark": (0, 0, 0)}

# These are WCAG's least contrasts.
MARK_CONTRAST, TEXT_CONTRAST = 3, 4.5

# Two colors are told apart when they're this far from each other, in red, green and blue.
APART = 60

# Each picture's marks, which have to look different, each with its entry in the key if it has one.
PICTURES = [
    {
        ".is-provisional .counted": ".legend .swatch.provisional",
        ".is-corrected .counted": ".legend .swatch.final",
        ".part.late": ".legend .swatch.late",
        ".part.missing": ".legend .swatch.missing",
    },
    {
        ".lane .on_the_way": ".legend .on_the_way",
        ".lane .on_time:not(.copied)": ".legend .on_time:not(.copied)",
        ".lane .late:not(.copied)": ".legend .dot.late",
        ".lane .on_time.copied": ".legend .copied",
        ".lane .unheard:not(.is-idle)": ".legend .unheard",
    },
    {
        ".lane .packet:not(.copy, .heartbeat)": ".legend .with-wire:not(.copy)",
        ".lane .packet.heartbeat": ".legend .heartbeat",
    },
    {
        **{f".series-{n} polyline": f".key .series-{n}::before" for n in range(3)},
        ".plot .actual": ".readout .actual",
    },
    {f".series-{n} .choice::after": f".key .series-{n}::before" for n in range(3)},
    {".choice[aria-pressed=true]": ".readout .ring"},
    {
        ".growth .before-final": None,
        ".growth .reported": "#inspector li.final::before",
        ".growth .added": "#inspector li.late::before",
    },
    {
        "#account rect.as-read": "#account li.as-read::before",
        "#account rect.added": None,
        ".parts .late": "#account li.late::before",
        ".parts .provisional": "#account li.provisional::before",
        ".parts .since": "#account li.since::before",
    },
]


def contrast(one, other):
    def luminance(color):
        linear = [v / 12.92 / 255 if v <= 10 else ((v / 255 + 0.055) / 1.055) ** 2.4 for v in color]
        return 0.2126 * linear[0] + 0.7152 * linear[1] + 0.0722 * linear[2]

    darker, lighter = sorted([luminance(one), luminance(other)])
    return (lighter + 0.05) / (darker + 0.05)


def has_like(colors, color):
    return any(math.dist(color, other) < APART for other in colors)


class Page:
    def __init__(self, tab, theme):
        self.tab, self.theme, self.faults = tab, theme, []
        self.force_colors(True)
        tab.open(1280, 800)
        tab.run((pathlib.Path(__file__).parent / "support/samples.js").read_text())

    def force_colors(self, is_forced):
        self.tab.set_media({
            "forced-colors": "active" if is_forced else "none",
            "prefers-color-scheme": self.theme,
            "prefers-reduced-motion": "reduce",
        })

    def call(self, function, *arguments):
        return self.tab.run(f"{function}(...{json.dumps(arguments)})")

    def expect(self, holds, fault):
        if not holds:
            self.faults.append(f"{self.theme}: {fault}")

    def ink(self, name, sample):
        """The main colors that a mark adds to the page, of those that stand out from it."""
        if sample is None:
            raise RuntimeError(f"the page has no {name}")
        box = self.call("boxOf", sample)
        shown = self.tab.pixels(box)
        self.call("setHidden", sample, True)
        hidden = self.tab.pixels(box)
        self.call("setHidden", sample, False)
        added = collections.Counter(a for a, b in zip(shown, hidden) if a != b)
        strong = [(color, count) for color, count in added.most_common()
                  if contrast(color, BACKGROUNDS[self.theme]) >= MARK_CONTRAST]
        colors = [color for color, count in strong if count >= max(strong[0][1] / 4, 4)]
        self.expect(colors, f"{name} doesn't show")
        return colors

    def ink_of(self, selector):
        return self.ink(selector, self.call("findMark", selector))

    def expect_readable(self, name, sample):
        colors = collections.Counter(self.tab.pixels(self.call("boxOf", sample)))
        behind = colors.most_common(1)[0][0]
        best = max(contrast(color, behind) for color in colors)
        self.expect(best >= TEXT_CONTRAST, f"{name} has a contrast of {best:.1f}")

    def check_picture(self, keys):
        inks = {mark: self.ink_of(mark) for mark in keys}
        for mark, key in keys.items():
            if key and (key_ink := self.ink_of(key)) and inks[mark]:
                self.expect(has_like(key_ink, inks[mark][0]), f"{mark} doesn't match {key}")
        for (one, a), (other, b) in itertools.combinations(inks.items(), 2):
            are_alike = all(has_like(a, it) for it in b) and all(has_like(b, it) for it in a)
            self.expect(not (a and b and are_alike), f"{one} looks like {other}")

    def check_opening(self):
        for picture in PICTURES:
            self.check_picture(picture)
        for minute in range(14, 25):
            self.ink_of(f".minute[aria-label^='09:{minute}'] .counted")
        self.ink_of(".minute[aria-label^='09:15'] .late")
        for place in range(1, 5):
            self.ink_of(f".parts i:nth-child({place})")
        self.check_picture({".legend .with-wire:not(.copy)": None, ".legend .copy": None})
        self.expect_readable("the picked row's name", self.call("findText", ".row-link[aria-current=true]"))

    def check_everything(self):
        """Whatever is painted in the ordinary look has to show, and any text has to be readable."""
        self.force_colors(False)
        marks = self.call("findNewMarks")
        self.force_colors(True)
        for name, sample in marks:
            self.ink(name, sample)
        for name, sample in self.call("findNewTexts"):
            self.expect_readable(name, sample)

    def press(self, *labels):
        for label in labels:
            self.call("press", label)


def faults_in(theme):
    with chromium.open_tab(os.environ["SITE"]) as tab:
        page = Page(tab, theme)
        page.check_opening()

        # Until another setting is chosen, its dot lies under "What really happened".
        page.press("Wait 20 s, idle after 3 min")
        page.check_everything()

        # This brings out an idle store, a silent one, copies on the lines and disabled buttons.
        page.press("Mall connected", *["Skip 1 min"] * 4, "Summit connected", "Skip 1 min")
        page.press("Retry storm", "09:28, ")
        page.check_picture({".lane .unheard.is-idle": None, ".lane .unheard:not(.is-idle)": None})
        page.check_picture({
            ".lane .packet.copy": ".legend .copy",
            ".lane .packet:not(.copy, .heartbeat)": None,
        })
        page.check_everything()

        page.press("09:25, ", "made in this minute", "09:00 hour")
        page.check_everything()
        page.press("How it works")
        page.check_everything()
        return page.faults


def main():
    if not chromium.find():
        pathlib.Path(os.environ["SKIP_FILE"]).write_text("It needs Chromium.")
        return

    with concurrent.futures.ProcessPoolExecutor(len(BACKGROUNDS)) as pool:
        faults = sum(pool.map(faults_in, BACKGROUNDS), [])
    if faults:
        sys.exit("\n".join([*faults, f"{len(faults)} faults"]))


if __name__ == "__main__":
    main()
