// The command. Only this module touches files.
import cli
import io
import json
import system
import time { Date }
import xxh
import ./audit
import ./docket { Ruling }
import ./gazette { Edition, Notice }
import ./plain
import ./report
import ./rules { Rules }
import ./secrecy { Seal }

// Checks that each of a court's rulings was published in its gazette.
data Options {
  rules: cli.File,     // the court's rules, as JSON
  excerpts: Bool,      // show each ruling's first twelve words, unless they may name a sealed party
  rulings: cli.File,   // the court's list of rulings, as CSV
  editions: Editions,  // the gazette as plain text, with a file for each edition
}

type Editions = List<cli.File> where it.size > 0

Options is cli.Cli {
  rules as "--rules FILE", rulings as "RULINGS", editions as "EDITION"
}

table Exit     | code: u8 {
  all_clear    | 0
  needs_action | 1
  bad_input    | 2
  output_lost  | 3
}

type Failure { exit: Exit, message: Text }

fn bad_input(file: cli.File, problem: Str) -> Failure {
  Failure { exit: :bad_input, message: "{file.text()}: {problem}" }
}

fn read_text(file: cli.File) -> Text {
  bytes = io.read(file.path()) catch e { fail Failure { exit: :bad_input, message: e.unquoted() } }
  plain.decode(bytes)
}

fn read_rules(file: cli.File) -> Rules {
  text = read_text(file)
  json.decode_strict<Rules>(text) catch e { fail bad_input(file, "{e}") }
}

fn read_rulings(file: cli.File, rules: Rules) -> List<Ruling> {
  text = read_text(file)
  docket.read(text, rules.plain_letters) catch e { fail bad_input(file, "{e}") }
}

type Gazette {
  editions: List<Edition> = [],
  notices: List<Notice> = [],
  blank_days: List<Date> = [],  // those of the editions in which no notice was recognized
}

// Keeps only the notices that mention a listed case.
fn read_gazette(files: [cli.File], rulings: [Ruling], rules: Rules) -> Gazette {
  listed = Set.of(rulings.map(ruling => ruling.case))
  var all = Gazette {}, fingerprints = Set<u64>()
  for file in files {
    text = read_text(file)
    if not fingerprints.add(xxh.xxh64(text)) { continue }  // It's a copy of an earlier file.
    var has_notices = false
    edition = gazette.read(file.text(), text, rules, notice => {
      has_notices = true
      if (notice.cases + notice.cited).any(case => listed.has(case)) { all.notices.push(notice) }
    }) catch e {
      fail bad_input(file, "{e}")
    }

    all.editions.push(edition)
    if not has_notices { all.blank_days.push(edition.available) }
  }

  all
}

// Free text is only ever given out by a seal that covers the whole list.
claim before Seal.caption(seal, _) {
  any docket.read returned rulings { seal.covers(rulings) }
}

claim before Seal.excerpt(seal, _) {
  any docket.read returned rulings { seal.covers(rulings) }
}

claim before Seal.file_name(seal, _) {
  any docket.read returned rulings { seal.covers(rulings) }
}

claim never uses Stdout except [run, cli.read, cli.report]

fn run(options: Options) -> Exit {
  // Nothing is printed but the report.
  claim if succeeds {
    any report.as_text returned text { io.printed() == text.bytes }
  }

  // No ruling is quoted unless that was asked for.
  claim if not options.excerpts { Seal.excerpt never called }

  rules = read_rules(options.rules)
  rulings = read_rulings(options.rulings, rules)
  Gazette { editions, notices, blank_days } = read_gazette(options.editions, rulings, rules)
  checked = audit.audit(rulings, editions, notices, rules)
  report_text = report.as_text(checked, Seal.of(rulings), blank_days, options.excerpts)
  io.with_stdout(print => print(report_text)) catch e {
    fail Failure { exit: :output_lost, message: "the report is incomplete: {e}" }
  }

  if checked.findings.any(finding => finding.status.needs_action) {
    :needs_action
  } else {
    :all_clear
  }
}

fn main() -> u8 {
  options = cli.read<Options>("gazette") catch e { return cli.report(e) }
  exit = run(options) catch failure {
    return io.report(failure.exit.code, "gazette: {system.unquoted_line(failure.message)}")
  }

  exit.code
}
