// The command. It reads the plan and the scans, prints the report, and mails the bosses.
import cli
import io
import smtp
import system
import server/mail
import ./delivery
import ./plan { Plan }
import ./report
import ./routing { Share }
import ./scan
import ./summary
import ./survey { Survey }

// With the claim in `run`, this means that a dry run can't reach the network at all.
claim never uses network except [mail.send]

// Whatever is sent was written from one boss's share, and the report was printed before it.
claim before mail.send(_, message, _) {
  any summary.mail_for(_, _) returned written {
    identical(written, message) or identical(delivery.without_copies(written), message)
  }
}

claim before mail.send(_, _, _) {
  any report.text(_, _, _) returned text { print(text) returned _ }
}

// A plan that's refused mails nobody, and has no report.
claim before mail.send(_, _, _) { plan.parse returned _ and Survey.new returned _ }
claim before print(_) { plan.parse returned _ and Survey.new returned _ }

// Compares a stope's scanned walls with their design, and mails each shift boss their overbreak.
// Set SMTP to the relay's HOST:PORT, and SMTP_LOGIN to USER:PASSWORD@HOST if it needs a login.
data Options {
  plan: cli.File,    // the stope's walls, blast designs and bosses, as JSON
  scans: Scans,      // the scanned points, one on each line
  dry_run: Bool,     // print the mails, and send nothing
  only: List<Text>,  // mail only this boss, as when their mail failed
  no_tls: Bool,      // use a relay on this machine that has no TLS
}

type Scans = List<cli.File> where it.size > 0

Options is cli.Cli { plan as "PLAN", scans as "SCAN", only as "--only BOSS" }

// A reason to stop, in words for the user.
data Stop { message: Text }

fn read_plan(file: cli.File) -> (Plan, Survey) {
  text = io.read_text(file.path()) catch e { fail Stop { message: "{e.unquoted()}" } }
  {
    stope = plan.parse(text)
    blank = Survey.new(stope.walls, stope.cover)
    (stope, blank)
  } catch e {
    fail Stop { message: "{file.text()}: {e.message}" }
  }
}

fn read_scan(file: cli.File, edit survey: Survey) {
  var reader = scan.Reader.new(), line_number = 0
  (used_before, hidden_before) = (survey.points_used, survey.points_hidden)
  io.reader(file.path()).each_line(line => {
    line_number += 1
    if reader.read_line(line) is some(point) { survey.add(point) }
  }) catch e {
    fail Stop {
      message: match e {
        scan.Problem(problem) => "{file.text()}: line {line_number}: {problem.message}"
        io.Error(reason) => "{reason.unquoted()}"
      },
    }
  }

  if survey.points_used != used_before { return }
  if survey.points_hidden == hidden_before {
    fail Stop { message: "{file.text()}: it has no point on any wall. Is it in the plan's grid?" }
  }

  count = (survey.points_hidden - hidden_before).with_noun("point", "points")
  reason = "it has no point left on any wall, with {count} hidden by muck or drives"
  fail Stop { message: "{file.text()}: {reason}" }
}

fn print(text: Str) {
  claim if succeeds { io.write_stdout(text) returned _ }

  io.write_stdout(text) catch e { fail Stop { message: "the output was lost: {e.unquoted()}" } }
}

fn tell(message: Str) {
  claim Log.line called

  Log.line("overbreak: {system.unquoted_line(message)}")
}

// Measures the stope and prints the report, which holds the unassigned list, before any mail goes.
// Returns the shares that are to be mailed.
fn measure(options: Options) -> (Plan, List<Share>) {
  // They're the shares of all the plan's bosses, or with --only, of those that it names.
  claim if succeeds {
    any Survey.findings(survey) returned findings {
      identical(survey.walls, result.0.walls)
        and identical(survey.cover, result.0.cover)
        and any routing.route(given, bosses) returned routed {
          identical(given, findings)
            and identical(bosses, result.0.bosses)
            and identical(
              result.1,
              routed.shares.filter(
                share => options.only.is_empty() or options.only.has(share.boss.name)
              ),
            )
        }
    }
  }

  (stope, blank) = read_plan(options.plan)
  if options.only.first_where(name => stope.bosses.all(boss => boss.name != name)) is some(name) {
    fail Stop { message: "--only: the plan has no boss named \"{name}\"" }
  }

  var survey = blank
  for file in options.scans { read_scan(file, edit survey) }
  routed = routing.route(survey.findings(), stope.bosses)
  print(report.text(stope.stope, survey, routed))
  is_for_all = options.only.is_empty()
  (stope, routed.shares.filter(share => is_for_all or options.only.has(share.boss.name)))
}

fn print_mails(stope: Plan, shares: [Share]) {
  for share in shares {
    message = summary.mail_for(share, stope)
    copied = message.cc.map(cc => "{cc.address.as_str()}").join(", ")
    cc_line = if copied.is_empty() { "" } else { "Cc: {copied}\n" }
    to_line = "To: {share.boss.address.as_str()}\n"
    print("\n{to_line}{cc_line}Subject: {message.subject}\n\n{message.text}")
    tell_withheld(share, stope)
  }
}

fn tell_withheld(share: Share, stope: Plan) {
  for address in share.copies(stope).withheld { tell(report.withheld_line(share, address)) }
}

spec fn was_told(share: Share, address: smtp.Address, outcome: delivery.Outcome) -> Bool {
  any report.copy_line(about, to, told) returned some(line) {
    identical(about, share) and to == address and told == outcome and tell(line) called
  }
}

fn tell_missed_copies(share: Share, cc: [smtp.Mailbox], outcomes: [delivery.Outcome]) {
  proved require cc.size == outcomes.size
  claim every at, outcome in outcomes {
    if outcome is not :sent { was_told(share, cc[at].address, outcome) }
  }

  for at, outcome in outcomes {
    if report.copy_line(share, cc[at].address, outcome) is some(line) { tell(line) }
  }
}

// Says whether the relay has taken this share's mail for its boss, and for everyone else in its Cc.
// That may have needed a second try, for the boss alone.
spec fn reached_its_readers(share: Share, stope: Plan) -> Bool {
  any delivery.send(_, message) returned _ {
    delivery.reached_everyone(message) and identical(message, summary.mail_for(share, stope))
  }
}

spec fn was_anyone_missed() -> Bool {
  any delivery.send(_, _) returned fared { not fared.is_complete }
}

// Returns whether each mail reached its boss and everyone else in its Cc. One boss's failure
// doesn't hold up the others.
fn send_mails(relay: mail.Relay, stope: Plan, shares: [Share]) -> Bool {
  claim delivery.send.calls.size == shares.size
  claim if delivery.was_all_accepted() or stope.copy_to.is_empty() {
    mail.send.calls.size == shares.size
  }

  claim result == not was_anyone_missed()
  claim if delivery.was_all_accepted() { result }
  claim if result {
    every share in shares { reached_its_readers(share, stope) }
  }

  // The engineer is told how each mail fared.
  claim after delivery.send(_, message) returned fared {
    any report.delivery_line(share, told) returned line {
      told == fared.boss
        and tell(line) called
        and message.to.any(to => to.address == share.boss.address)
        and tell_missed_copies(share, message.cc, fared.copies) called
    }
  }

  var all_sent = true
  for at, share in shares {
    invariant delivery.send.calls.size == at and all_sent == not was_anyone_missed()
    invariant if delivery.was_all_accepted() { all_sent }
    invariant if delivery.was_all_accepted() or stope.copy_to.is_empty() {
      mail.send.calls.size == at
    }

    invariant if all_sent {
      every done in shares[..at] { reached_its_readers(done, stope) }
    }

    message = summary.mail_for(share, stope)
    fared = delivery.send(relay, message)
    tell(report.delivery_line(share, fared.boss))
    tell_missed_copies(share, message.cc, fared.copies)
    tell_withheld(share, stope)
    if not fared.is_complete { all_sent = false }
  }

  all_sent
}

fn run(options: Options) -> u8 {
  claim if options.dry_run { mail.send never called }

  // Otherwise 0 means that the relay took each share's mail for its boss, and for everyone else
  // in its Cc.
  claim if succeeds and result == 0 and not options.dry_run {
    any measure(asked) returned (stope, shares) {
      identical(asked, options)
        and delivery.send.calls.size == shares.size
        and every share in shares { reached_its_readers(share, stope) }
    }
  }

  if options.dry_run {
    (stope, shares) = measure(options)
    print_mails(stope, shares)
    return 0
  }

  // A bad setting is found before the time is spent on the scans.
  relay = delivery.relay_from_env(options.no_tls) catch e { fail Stop { message: "{e}" } }
  (stope, shares) = measure(options)
  if send_mails(relay, stope, shares) { 0 } else { 1 }
}

fn main() -> u8 {
  // Apart from --help, exit 0 only comes from `run`, whose claims say what it means.
  claim if result == 0 { cli.read<Options> failed _ or run returned 0 }

  // Exit 1 means that the relay didn't accept some mail for someone, and exit 2 that none was sent.
  claim (result == 1) == was_anyone_missed()
  claim if result == 1 { not delivery.was_all_accepted() }
  claim if result == 2 { mail.send never called }

  options = cli.read<Options>("overbreak") catch e { return cli.report(e) }
  run(options) catch e {
    tell(e.message)
    2
  }
}
