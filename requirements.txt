# files: directory/release_schedule.py
