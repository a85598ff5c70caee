#!/usr/bin/env python3
"""Tests the directory's older module by itself, with no Stet in between."""

import sys
import unittest
from pathlib import Path

sys.dont_write_bytecode = True
sys.path.insert(0, str(Path(__file__).resolve().parent.parent / "directory"))

from release_schedule import is_trailer, schedule


class Trailers(unittest.TestCase):
    def test_the_feeds_own_type_is_believed(self):
        self.assertTrue(is_trailer("Episode 1", " Trailer "))
        self.assertFalse(is_trailer("How to cut a trailer", "full"))
        self.assertFalse(is_trailer("Teaser", "bonus"))

    def test_without_a_type_the_title_decides(self):
        for title in ["Trailer", "Season 2 (Trailer)", "[Teaser] Season 2", "Coming soon: Tides"]:
            self.assertTrue(is_trailer(title, ""), title)
        for title in ["", "Episode 1", "Trailer Park Life", "My semitrailer"]:
            self.assertFalse(is_trailer(title, ""), title)

    def test_the_titles_that_readme_says_are_misjudged(self):
        self.assertFalse(is_trailer("Trailer - Season 2", ""))
        self.assertTrue(is_trailer("Trailer - Season 2", "trailer"))
        self.assertTrue(is_trailer("Reacting to the Dune trailer", ""))
        self.assertFalse(is_trailer("Reacting to the Dune trailer", "full"))


class Labels(unittest.TestCase):
    def test_two_releases_get_no_label(self):
        self.assertIsNone(schedule([]))
        self.assertIsNone(schedule([0, 7]))

    def test_each_label_ends_at_its_longest_gap(self):
        labels = {
            2: "Daily", 3: "Twice a week", 5: "Twice a week", 6: "Weekly", 10: "Weekly",
            11: "Fortnightly", 18: "Fortnightly", 19: "Monthly", 45: "Monthly", 46: "Occasional",
        }
        for gap, label in labels.items():
            self.assertEqual(schedule([0, gap, 2 * gap]), (label, 3 * gap))

    def test_the_average_is_only_rounded_for_the_date(self):
        self.assertEqual(schedule([0, 10, 20, 31]), ("Fortnightly", 41))
        self.assertEqual(schedule([0, 10, 20, 32]), ("Fortnightly", 43))
        self.assertEqual(schedule([0, 3, 7]), ("Twice a week", 11))
        self.assertEqual(schedule([0, 4, 9]), ("Twice a week", 13))

    def test_only_the_latest_six_releases_count(self):
        self.assertEqual(schedule([0, 700, 707, 714, 721, 728, 735]), ("Weekly", 742))

    def test_a_summer_off_makes_a_weekly_show_monthly(self):
        # This is the listeners' complaint. The module keeps the fault, as the baseline to beat.
        self.assertEqual(schedule([0, 7, 14, 21, 98, 105]), ("Monthly", 126))


unittest.main()
