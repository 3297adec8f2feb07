// who-reads-next READERS --lose HOURS --advance HOURS [--strong SHARE] [--away NAME]
//   [--pile FILE [--spread]]
import cli
import io
import system
import ./away
import ./chance { Chance }
import ./chart
import ./desk { Desk, Reader }
import ./exact { over }
import ./fraction { Fraction }
import ./pile
import ./reading_log
import ./roster

// Prints the cheapest plan for passing a manuscript among up to eight readers.
// READERS is a CSV file, or - for standard input, such as:
//
//   name,hours,likes strong,likes weak
//   Ana,0.5,90%,30%
//   Ben,2,4/5,0.1
//
// With --pile, it prints each manuscript's next step instead, from a log such as:
//
//   manuscript,reader,verdict
//   Salt Road,Ana,yes
//   Salt Road,Ben,
//   Tin Orchard,,
data Options {
  readers: cli.FileOrDash,
  lose: Fraction,         // what it costs to reject a strong book
  advance: Fraction,      // what it costs to advance a weak one
  strong: Chance?,        // the share of submissions that are strong (50% if you don't say)
  pile: cli.FileOrDash?,  // the reading log
  spread: Bool,           // with --pile, share new readings among readers who tie
  away: List<Text>,       // a reader who can't be asked
}

Options is cli.Cli {
  readers as "READERS",
  lose as "--lose HOURS",
  advance as "--advance HOURS",
  strong as "--strong SHARE",
  pile as "--pile FILE",
  away as "--away NAME"
}

const assumed_share =
  "No --strong was given, so this assumes that half of submissions are strong.\n"

fn main() -> u8 {
  // The chart or the tables are for the desk that was entered.
  claim before chart.report(desk) {
    last roster.read_readers returned listed
      and any cli.read<Options>(_, _, _, _, _) returned options {
        is_entered(desk, listed, options)
      }
  }

  claim before pile.report(desk, _, is_spread) {
    last roster.read_readers returned listed
      and any cli.read<Options>(_, _, _, _, _) returned options {
        is_entered(desk, listed, options) and is_spread == options.spread
      }
  }

  claim before pile.report(desk, manuscripts, _) {
    any reading_log.read_manuscripts(_, readers) returned logged {
      readers == desk.readers and manuscripts == logged
    }
  }

  // Apart from --help, a run that succeeds prints the whole of what was asked for.
  claim if result == 0 {
    not (cli.read<Options>(_, _, _, _, _) returned _)
      or any cli.read<Options>(_, _, _, _, _) returned options {
        if options.pile is none {
          any chart.report(desk) returned report { io.printed() == output(options, desk, report) }
        } else {
          any pile.report(desk, _, _) returned report {
            io.printed() == output(options, desk, report)
          }
        }
      }
  }

  options = cli.read<Options>("who-reads-next") catch e { return cli.report(e) }
  if options.spread and options.pile is none { return complain(2, "--spread needs --pile") }
  if options.pile is some(log) and log.file() is none and options.readers.file() is none {
    return complain(2, "the readers and the pile can't both come from standard input")
  }

  contents = io.reader_or_stdin(options.readers.path()).read_all() catch e {
    return complain(2, "{e}")
  }

  listed = roster.read_readers(contents) catch e { return complain(1, e.describe()) }
  readers = away.mark(listed, options.away) catch e {
    return complain(2, "--away: \"{e.name}\" isn't in the list of readers")
  }

  desk = Desk {
    readers,
    strong_share: options.strong else Chance.even(),
    lose_hours: options.lose,
    advance_hours: options.advance,
  }

  report = if options.pile is some(file) {
    log = io.reader_or_stdin(file.path()).read_all() catch e { return complain(2, "{e}") }
    manuscripts = reading_log.read_manuscripts(log, desk.readers) catch e {
      return complain(1, "pile {e.describe()}")
    }

    pile.report(desk, manuscripts, options.spread)
  } else {
    chart.report(desk)
  }

  io.with_stdout(add => {
    if options.strong is none { add(assumed_share) }
    add(report)
    add(away.notice(desk.readers))
  }) catch e {
    return complain(3, "the chart is incomplete: {e}")
  }

  0
}

// Whether the desk has the readers who were listed, and each option is in its right place.
spec fn is_entered(desk: Desk, listed: List<Reader>, options: Options) -> Bool {
  away.are_marked(desk.readers, listed, options.away)
    and desk.lose_hours == options.lose
    and desk.advance_hours == options.advance
    and if options.strong is some(share) {
      desk.strong_share == share
    } else {
      desk.strong_share.fraction.value() == over(1, 2)
    }
}

// It says if it assumed a share, and who's away.
spec fn output(options: Options, desk: Desk, report: Text) -> [u8] {
  warning = if options.strong is none { assumed_share } else { "" }
  warning.bytes + report.bytes + away.notice(desk.readers).bytes
}

fn complain(exit_code: u8, message: Str) -> u8 {
  io.report(exit_code, "who-reads-next: {system.unquoted_line(message)}")
}
