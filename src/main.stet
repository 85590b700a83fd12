// crosscheck LOGS REPORTS [--tolerance MINUTES] [--exchange-words N] [--start TIME] [--end TIME]
//
// Reads the logs, cross-checks them and saves the reports. Only this module touches files.
import cli
import io
import system
import ./cabrillo { ExchangeWords, usual_exchange_words }
import ./contest { cross_check }
import ./entry { Minute, format_minute, parse_minute }
import ./evidence { Tolerance }
import ./logbook {
  Logbook, NotALog, TwoStations, WrongStation, are_for_period, are_from_different_stations,
  parse_logbook,
}
import ./period { Period }
import ./report

// Cross-checks the contest logs in a folder, and writes a report for each entrant.
data Options {
  logs: cli.File,            // the folder of logs, with one file for each entrant
  reports: cli.File,         // the folder to write the reports in
  tolerance: Tolerance = 5,  // how many minutes two logs' times may differ by
  // how many words a sent exchange has in Cabrillo logs
  exchange_words: ExchangeWords = usual_exchange_words,
  start: Time?,  // the contest's first minute, in UTC, such as "2027-01-02 12:00"
  end: Time?,    // the contest's last minute
} where are_in_order(start, end), "--start is later than the end"

Options is cli.Cli {
  logs as "LOGS",
  reports as "REPORTS",
  tolerance as "-t --tolerance MINUTES",
  exchange_words as "--exchange-words N",
  start as "--start TIME",
  end as "--end TIME"
}

// A minute that's written as in a plain entry.
data Time { minute: Minute }

Time is Shown {
  fn text(self) -> Text { format_minute(@minute) }
}

Time is FromText {
  misfit = "must be a time such as 2027-01-02 13:45"
  fn read(text: Str) -> Time? { Time { minute: try parse_minute(text) } }
}

fn are_in_order(start: Time?, end: Time?) -> Bool {
  (some(first), some(last)) = (start, end) else return true
  first.minute <= last.minute
}

table Exit          | code: u8 {
  done              | 0
  unreadable_lines  | 1
  nothing_checked   | 2
  output_incomplete | 3
}

// The reasons have been printed already.
type Refused {}

fn main() -> u8 {
  options = cli.read<Options>("crosscheck") catch e { return cli.report(e) }
  period = Period { start: options.start?.minute, end: options.end?.minute }
  run(
    options.logs.path(),
    options.reports.path(),
    options.tolerance,
    options.exchange_words,
    period,
  ).code
}

fn run(
  log_folder: Path,
  report_folder: Path,
  tolerance: Tolerance,
  exchange_words: ExchangeWords,
  period: Period,
) -> Exit {
  logs = {
    if io.is_same_file(log_folder, report_folder) {
      refuse("the reports need a folder of their own")
    }

    found = read_logs(log_folder, exchange_words, period)
    for log in found { check_replaceable(report_folder, report.file_name(log)) }
    found
  } catch e {
    if e is io.Error(reason) { warn("{reason}") }
    warn("no reports were written")
    return :nothing_checked
  }

  publish(logs, report_folder, tolerance, period) catch e {
    warn("the output is incomplete: {e}")
    return :output_incomplete
  }

  if logs.all(log => log.unreadable.is_empty()) { :done } else { :unreadable_lines }
}

// Leaving out a bad file, or choosing between two from one station, would change other entrants'
// verdicts. So this names every such file, and fails.
fn read_logs(folder: Path, exchange_words: ExchangeWords, period: Period) -> List<Logbook> {
  claim if succeeds {
    are_from_different_stations(result) and are_for_period(result, period)
  }

  var logs = List<Logbook>(), file_names = Map<Text, Text>(), is_complete = true
  for name in io.list_names(folder) {
    invariant every log in logs { file_names.has(log.station) }

    // A second log from a station is kept too, but then the run is refused.
    invariant if is_complete { are_from_different_stations(logs) }

    if name.starts_with(".") { continue }
    found = read_log("{folder}/{name}", exchange_words) catch e {
      warn(match e {
        NotALog(problem) => "{name} isn't a log: {problem.reason}"
        TwoStations(second) => "{name}:{second.line}: the file has CALLSIGN lines for two stations"
        WrongStation(wrong) => "{name}: its CALLSIGN line says {wrong.station}, "
          + "but its first entry's own call is {wrong.own_call}"
        io.Error(reason) => "{reason}"
      })

      is_complete = false
      continue
    }

    log = found else continue
    if file_names.get(log.station) is some(earlier) {
      warn("{earlier} and {name} are both logs from {log.station}")
      is_complete = false
    }

    for bad in log.unreadable { warn("{name}:{bad.line}: {bad.problem.reason}") }
    file_names[log.station] = name
    logs.push(log.for_period(period))
  }

  if not is_complete { fail Refused {} }
  if logs.is_empty() { refuse("the folder has no logs") }
  logs
}

// Returns none for a folder, which may be where the reports go.
fn read_log(path: Path, exchange_words: ExchangeWords) -> Logbook? {
  stat = io.stat(path) else fail io.error(path, :missing)
  if stat.kind is :folder { return none }
  if stat.kind is not :file { fail io.error(path, :not_file) }
  parse_logbook(io.read(path), exchange_words)
}

// A log may have a report's name, so a mistaken folder could cost the judge the only copy.
fn check_replaceable(folder: Path, name: Str) {
  path: Path = "{folder}/{name}"
  if io.stat(path)?.kind is not some(:file) { return }
  if io.open(path).read_exact(0, report.opening.size) != report.opening.bytes {
    refuse("{name} is in the reports' folder, but isn't a report")
  }
}

fn publish(logs: [Logbook], folder: Path, tolerance: Tolerance, period: Period) {
  proved require are_from_different_stations(logs), are_for_period(logs, period)

  outcome = cross_check(logs, tolerance, period)
  io.make_folders(folder)
  for log in logs {
    io.save("{folder}/{report.file_name(log)}", report.entrant_report(log, outcome, tolerance))
  }

  io.write_stdout(report.summary(logs, outcome))
}

fn refuse(message: Str) -> never {
  warn(message)
  fail Refused {}
}

fn warn(message: Str) { Log.line("crosscheck: {system.unquoted_line(message)}") }
