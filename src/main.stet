// The command. It reads the plan and the scans, and prints the report.
import cli
import io
import system
import ./plan { Plan }
import ./report
import ./routing
import ./scan
import ./summary
import ./survey { Survey }

// Compares a stope's scanned walls with their design.
data Options {
  plan: cli.File,  // the stope's walls, blast designs and bosses, as JSON
  scans: Scans,    // the scanned points, one on each line
  dry_run: Bool,   // print the mails, and send nothing
}

type Scans = List<cli.File> where it.size > 0

Options is cli.Cli { plan as "PLAN", scans as "SCAN" }

// A reason to stop, in words for the user.
data Stop { message: Text }

fn read_plan(file: cli.File) -> (Plan, Survey) {
  text = io.read_text(file.path()) catch e { fail Stop { message: "{e.unquoted()}" } }
  {
    stope = plan.parse(text)
    blank = Survey.new(stope.walls)
    (stope, blank)
  } catch e {
    fail Stop { message: "{file.text()}: {e.message}" }
  }
}

fn read_scan(file: cli.File, edit survey: Survey) {
  var reader = scan.Reader.new(), line_number = 0
  used_before = survey.points_used
  io.reader(file.path()).each_line(line => {
    line_number += 1
    if reader.read_line(line) is some(point) { survey.add(point) }
  }) catch e {
    fail Stop {
      message: match e {
        scan.Problem(problem) => "{file.text()}: line {line_number}: {problem.message}"
        io.Error(reason) => "{reason.unquoted()}"
      },
    }
  }

  if survey.points_used == used_before {
    fail Stop { message: "{file.text()}: it has no point on any wall. Is it in the plan's grid?" }
  }
}

fn print(text: Str) {
  io.write_stdout(text) catch e { fail Stop { message: "the output was lost: {e.unquoted()}" } }
}

fn run(options: Options) {
  (stope, blank) = read_plan(options.plan)
  var survey = blank
  for file in options.scans { read_scan(file, edit survey) }
  routed = routing.route(survey.findings(), stope.bosses)
  print(report.text(stope.stope, survey, routed))
  if options.dry_run {
    for share in routed.shares {
      message = summary.mail_for(share, stope.stope, stope.sender)
      print("\nTo: {share.boss.address.as_str()}\nSubject: {message.subject}\n\n{message.text}")
    }
  }
}

fn main() -> u8 {
  options = cli.read<Options>("overbreak") catch e { return cli.report(e) }
  run(options) catch e {
    return io.report(2, "overbreak: {system.unquoted_line(e.message)}")
  }

  0
}
