"""The podcast directory's older schedule code: a trailer filter, and labels by average gap."""

import re
from typing import NamedTuple

# "Trailer", "Season 2 Trailer", "Teaser: Season 2" and "Coming soon", but not "Trailer Park Life".
TRAILER_TITLE = re.compile(
    r"^\W*(trailer|teaser)\s*[:|\])]|\b(trailer|teaser)\W*$|^\W*coming soon\b",
    re.IGNORECASE,
)

MIN_RELEASES = 3
RECENT_RELEASES = 6

# Each label, after the longest average gap that earns it, in days.
LABELS = [
    (2, "Daily"),
    (5, "Twice a week"),
    (10, "Weekly"),
    (18, "Fortnightly"),
    (45, "Monthly"),
]


class Schedule(NamedTuple):
    label: str
    next_day: int


def is_trailer(title, episode_type):
    """Believes the feed's own episode type, and goes by the title where there's none."""
    declared = episode_type.strip().lower()
    if declared in ("full", "bonus", "trailer"):
        return declared == "trailer"
    return TRAILER_TITLE.search(title) is not None


def schedule(days):
    """Labels a show by the average gap between its latest releases, or returns None for too few.

    `days` has a number for each release day, in order, such as `date.toordinal()` gives.
    """
    if len(days) < MIN_RELEASES:
        return None
    recent = days[-RECENT_RELEASES:]
    average_gap = (recent[-1] - recent[0]) / (len(recent) - 1)
    label = next((name for longest, name in LABELS if average_gap <= longest), "Occasional")
    return Schedule(label, recent[-1] + round(average_gap))
