// The directory's older Python module, directory/release_schedule.py. old_version.py is the glue.
import glue

pub data OldSchedule { label: Text, next_day: Int }

pub port OldVersion {
  // The filter gets one episode at a time, so that a later episode can't sway its answer.
  is_trailer(title: Str, episode_type: Str) readonly -> Bool fails glue.LibraryError

  // Returns none if the show has too few release days.
  schedule(days: [Int]) readonly -> OldSchedule? fails glue.LibraryError
}
