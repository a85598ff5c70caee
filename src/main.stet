// next-episode labels [FEEDS] [--on DATE]
// next-episode score [FEEDS] [--on DATE]
// next-episode sample [--seed N]
import cli
import glue
import io
import system
import time { Date }
import ./calendar { Day }
import ./feeds
import ./new_version
import ./old_version { OldVersion }
import ./reports
import ./samples
import ./shows { Show }
import ./versions

// Compares a podcast directory's old release schedule labels with new ones.
type Command =
  | labels(Input)  // print each show's old and new label, and when each expects the next episode
  | score(Input)  // check both versions' past predictions against the episodes that followed
  | sample(SampleOptions)  // print made-up feeds for 2023 to 2026

data Input {
  file: cli.FileOrDash?,  // CSV with the columns show, published, title and optionally type
  on: Date?,              // ignore episodes after this date, which is otherwise today's in UTC
}

data SampleOptions {
  seed: Int = 1,  // chooses which episodes are late, skipped or in two parts
}

Command is cli.Cli
Input is cli.Cli { file as "FEEDS", on as "--on DATE" }

// Neither Python nor the new version is asked anything, except by these two functions.
claim never uses OldVersion except [Show.histories, versions.predict]
claim never uses new_version.forecast except [versions.predict]

// Whatever the command, no prediction is made from a release after the date given by --on.
claim before versions.predict(known) {
  any cli.read<Command>(_, _, _, _, _) returned command {
    if command.last_day() is some(last_day) {
      every day in known.all.days + known.regular.days { day <= last_day }
    }
  }
}

claim before Show.histories(_, today) {
  any cli.read<Command>(_, _, _, _, _) returned command {
    if command.last_day() is some(last_day) { today == last_day }
  }
}

spec fn Command.last_day(self) -> Day? {
  match self {
    :labels(input) | :score(input) => input.on?.day_number()
    :sample(_) => none
  }
}

type Failure { exit_code: u8, message: Text }

fn Input.today(self) -> Day { (@on else time.date(Clock.now())).day_number() }

fn Input.shows(self) -> List<Show> {
  bytes = io.reader_or_stdin(@file?.path()).read_all() catch e {
    fail Failure { exit_code: 2, message: "{e}" }
  }

  feeds.parse(bytes) catch e { fail Failure { exit_code: 1, message: "{e}" } }
}

fn output(command: Command) -> Text {
  match command {
    :labels(input) => reports.labels(input.shows(), input.today())
    :score(input) => reports.scores(input.shows(), input.today())
    :sample(options) => feeds.to_csv(samples.shows(options.seed))
  }
}

fn run(command: Command) {
  text = output(command) catch glue.LibraryError(e) {
    fail Failure { exit_code: 3, message: "the Python module failed: {e}" }
  }

  io.with_stdout(add => add(text)) catch e {
    fail Failure { exit_code: 3, message: "the output is incomplete: {e}" }
  }
}

fn main() -> u8 {
  command = cli.read<Command>("next-episode") catch e { return cli.report(e) }
  run(command) catch failure {
    return io.report(failure.exit_code, "next-episode: {system.unquoted_line(failure.message)}")
  }

  0
}
