import cli
import io
import system
import ./bolts
import ./faces_report
import ./pattern_report
import ./site
import ./wedges_report

// Finds the rock wedges that can slide from a quarry's faces, and what holds them.
type Command =
  // classify each pair of joint sets on each bench, and bolt the wedges
  | wedges(site: cli.FileOrDash, WedgeOptions)
  // find the directions and slopes that avoid the worst wedges
  | faces(site: cli.FileOrDash)
  | pattern(site: cli.FileOrDash, PatternOptions)  // design one pattern of bolts for each bench

data WedgeOptions {
  forces: Bool,  // also print each wedge's force balance
}

data PatternOptions {
  round: Bool,  // round each spacing down to a multiple of 0.5 m
}

Command is cli.Cli

fn read_site(file: cli.FileOrDash) -> site.Site {
  site.parse(io.reader_or_stdin(file.path()).read_all())
}

fn run(command: Command) -> Text {
  match command {
    :wedges(file, options) => wedges_report.render(read_site(file), shows_forces: options.forces)
    :faces(file) => faces_report.render(read_site(file))
    :pattern(file, options) => pattern_report.render(read_site(file), rounds_spacing: options.round)
  }
}

fn report_error(exit_code: u8, message: Str) -> u8 {
  io.report(exit_code, "quarry: {system.unquoted_line(message)}")
}

fn main() -> u8 {
  command = cli.read<Command>("quarry") catch e { return cli.report(e) }
  text = run(command) catch e {
    return match e {
      site.Invalid(invalid) => report_error(1, invalid.message)
      bolts.Uncountable(_) => report_error(1, "a wedge is so large that its bolts can't be counted")
      io.Error(unreadable) => report_error(2, "{unreadable}")
    }
  }

  io.with_stdout(add => add(text)) catch e {
    return report_error(3, "the output is incomplete: {e.text()}")
  }

  0
}
