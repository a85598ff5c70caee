"""The Python side of old_version.stet, which only passes its calls on."""

import release_schedule
from stet import OldSchedule


def is_trailer(title, episode_type):
    return release_schedule.is_trailer(title, episode_type)


def schedule(days):
    found = release_schedule.schedule(days)
    return None if found is None else OldSchedule(found.label, found.next_day)
