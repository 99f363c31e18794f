// The command. It reads the files and the clock, and leaves all else to the library.
import cli
import io
import json
import system
import time { Timestamp }
import ./confidence
import ./criteria { Criteria }
import ./findings { Findings }
import ./render
import ./reports

// Grades crisis reports by independent corroboration.
data Options {
  file: cli.File?,      // the reports, one JSON object on each line (default: standard input)
  criteria: cli.File?,  // the community's criteria, as JSON
  findings: cli.File?,  // what checks have found, one JSON object on each line
  at: Timestamp?,       // assess as of this time, such as 2027-01-08T12:00:00Z (default: now)
  json: Bool,           // print JSON, for a map or another program
  brief: Bool,          // print a short list to read out, with one line for each claim
} where not (brief and json), "--brief can't be used with --json"

Options is cli.Cli {
  file as "FILE"
  criteria as "--criteria FILE"
  findings as "--findings FILE"
  at as "--at TIME"
}

fn read_options() -> Options fails cli.Error {
  options = cli.read<Options>("crisis-confidence", reject_repeats: true)

  // That refuses a second value, but still lets a flag be repeated.
  var given = Set<Text>()
  for argument in Env.args() {
    word = "{argument}"
    if word == "--" { break }
    if not word.starts_with("--") { continue }
    if given.has(word) {
      fail cli.invalid("crisis-confidence", "{system.unquoted_line(word)} was given twice")
    }

    given.add(word)
  }

  options
}

type Failure = unreadable(Text) | invalid(Text)

fn read_text(file: cli.File?) -> Text fails Failure {
  bytes = io.reader_or_stdin(file?.path()).read_all() catch e { fail :unreadable("{e}") }
  text = bytes.utf8() else fail :invalid("{file?.path() else "the input"} isn't UTF-8")
  text.trim_prefix("\u{feff}")
}

fn read_criteria(file: cli.File?) -> Criteria fails Failure {
  if file is none { return Criteria {} }
  text = read_text(file)
  Criteria.parse(text) catch e { fail :invalid("criteria: {e}") }
}

fn read_findings(file: cli.File?) -> Findings fails Failure {
  if file is none { return Findings.empty() }
  text = read_text(file) catch :invalid(message) { fail :invalid("findings: {message}") }
  findings.parse(text) catch e { fail :invalid("findings: {e}") }
}

fn run(options: Options) -> Text fails Failure {
  criteria = read_criteria(options.criteria)
  findings = read_findings(options.findings)
  text = read_text(options.file)
  entered = reports.parse(text) catch e { fail :invalid("{e}") }
  now = options.at?.moment() else Clock.now()
  assessment = confidence.assess(entered, criteria, now, findings) catch e { fail :invalid("{e}") }
  if options.json { return json.encode(assessment) + "\n" }
  if options.brief { render.brief(assessment, criteria) } else { render.text(assessment) }
}

fn complain(exit_code: u8, message: Str) -> u8 {
  io.report(exit_code, "crisis-confidence: {system.unquoted_line(message)}")
}

fn main() -> u8 {
  options = read_options() catch e { return cli.report(e) }
  output = run(options) catch failure {
    return match failure {
      :invalid(message) => complain(1, message)
      :unreadable(message) => complain(2, message)
    }
  }

  io.with_stdout(add => add(output)) catch e { return complain(3, "the output is incomplete: {e}") }
  0
}
