// The command. It reads the plan and the scans, prints the report, and mails the bosses.
import cli
import io
import system
import server/mail
import ./delivery
import ./plan { Plan }
import ./report
import ./routing { Share }
import ./scan
import ./summary
import ./survey { Survey }

// With the claim in `run`, this means that a dry run can't reach the network at all.
claim never uses network except [mail.send]

// Compares a stope's scanned walls with their design, and mails each shift boss their overbreak.
// Set SMTP to the relay's HOST:PORT, and SMTP_LOGIN to USER:PASSWORD@HOST if it needs a login.
data Options {
  plan: cli.File,    // the stope's walls, blast designs and bosses, as JSON
  scans: Scans,      // the scanned points, one on each line
  dry_run: Bool,     // print the mails, and send nothing
  only: List<Text>,  // mail only this boss, as when their mail failed
  no_tls: Bool,      // use a relay on this machine that has no TLS
}

type Scans = List<cli.File> where it.size > 0

Options is cli.Cli { plan as "PLAN", scans as "SCAN", only as "--only BOSS" }

// A reason to stop, in words for the user.
data Stop { message: Text }

fn read_plan(file: cli.File) -> (Plan, Survey) {
  text = io.read_text(file.path()) catch e { fail Stop { message: "{e.unquoted()}" } }
  {
    stope = plan.parse(text)
    blank = Survey.new(stope.walls)
    (stope, blank)
  } catch e {
    fail Stop { message: "{file.text()}: {e.message}" }
  }
}

fn read_scan(file: cli.File, edit survey: Survey) {
  var reader = scan.Reader.new(), line_number = 0
  used_before = survey.points_used
  io.reader(file.path()).each_line(line => {
    line_number += 1
    if reader.read_line(line) is some(point) { survey.add(point) }
  }) catch e {
    fail Stop {
      message: match e {
        scan.Problem(problem) => "{file.text()}: line {line_number}: {problem.message}"
        io.Error(reason) => "{reason.unquoted()}"
      },
    }
  }

  if survey.points_used == used_before {
    fail Stop { message: "{file.text()}: it has no point on any wall. Is it in the plan's grid?" }
  }
}

fn print(text: Str) {
  io.write_stdout(text) catch e { fail Stop { message: "the output was lost: {e.unquoted()}" } }
}

fn tell(message: Str) { Log.line("overbreak: {system.unquoted_line(message)}") }

// Measures the stope and prints the report, which holds the unassigned list, before any mail goes.
// Returns the shares that are to be mailed.
fn measure(options: Options) -> (Plan, List<Share>) {
  (stope, blank) = read_plan(options.plan)
  if options.only.first_where(name => stope.bosses.all(boss => boss.name != name)) is some(name) {
    fail Stop { message: "--only: the plan has no boss named \"{name}\"" }
  }

  var survey = blank
  for file in options.scans { read_scan(file, edit survey) }
  routed = routing.route(survey.findings(), stope.bosses)
  print(report.text(stope.stope, survey, routed))
  is_for_all = options.only.is_empty()
  (stope, routed.shares.filter(share => is_for_all or options.only.has(share.boss.name)))
}

fn print_mails(stope: Plan, shares: [Share]) {
  for share in shares {
    message = summary.mail_for(share, stope.stope, stope.sender)
    print("\nTo: {share.boss.address.as_str()}\nSubject: {message.subject}\n\n{message.text}")
  }
}

// Returns whether the relay accepted every mail. One boss's failure doesn't hold up the others.
fn send_mails(relay: mail.Relay, stope: Plan, shares: [Share]) -> Bool {
  var all_sent = true
  for share in shares {
    outcome = delivery.send(relay, summary.mail_for(share, stope.stope, stope.sender))
    tell(report.delivery_line(share, outcome))
    if outcome is not :sent { all_sent = false }
  }

  all_sent
}

fn run(options: Options) -> u8 {
  claim if options.dry_run { mail.send never called }

  if options.dry_run {
    (stope, shares) = measure(options)
    print_mails(stope, shares)
    return 0
  }

  // A bad setting is found before the time is spent on the scans.
  relay = delivery.relay_from_env(options.no_tls) catch e { fail Stop { message: "{e}" } }
  (stope, shares) = measure(options)
  if send_mails(relay, stope, shares) { 0 } else { 1 }
}

fn main() -> u8 {
  options = cli.read<Options>("overbreak") catch e { return cli.report(e) }
  run(options) catch e {
    tell(e.message)
    2
  }
}
