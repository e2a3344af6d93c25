// Writes the report for the engineer who runs the command, which has every wall in it.
import smtp
import unicode
import ./delivery { Outcome }
import ./finding { Finding }
import ./routing { Routing, Share }
import ./survey { Survey }

pub fn text(stope: Str, survey: Survey, routed: Routing) -> Text {
  used = survey.points_used.with_noun("point", "points")
  left_out = survey.points_left_out.with_commas()
  has_cover = not survey.cover.is_empty()
  hidden = if has_cover { ", {survey.points_hidden.with_commas()} hidden" } else { "" }
  var report = "Stope {stope}: {used} on its walls, {left_out} outside their outlines{hidden}\n"
  for share in routed.shares {
    report.add(
      "\n{share.boss.name} <{share.boss.address.as_str()}>\n{wall_table(share.findings, has_cover)}"
    )
  }

  if routed.unassigned.is_empty() { return report }
  report.add("\nUnassigned, and mailed to nobody\n{wall_table(routed.unassigned, has_cover)}")
  for found in routed.unassigned {
    if found.boss is some(name) {
      report.add("{found.wall} names \"{name}\", who isn't among the plan's bosses.\n")
    }
  }

  report
}

pub fn delivery_line(share: Share, outcome: Outcome) -> Text {
  claim result.starts_with("mailed ") == (outcome is :sent)
  claim result.contains(share.boss.name)

  walls = share.findings.map(found => "{found.wall}").join(", ")
  mail = "{share.boss.name} about {walls}"
  match outcome {
    :sent => "mailed {mail}"
    :not_sent(reason) => "COULD NOT MAIL {mail}: {reason}"
    :unknown(reason) => "MAY NOT HAVE MAILED {mail}: {reason}"
  }
}

// A copy that went needs no line.
pub fn copy_line(share: Share, address: smtp.Address, outcome: Outcome) -> Text? {
  claim (result is none) == (outcome is :sent)
  claim if result is some(line) {
    line.starts_with("COULD NOT COPY ") == (outcome is :not_sent(_))
      and line.contains(address.as_str())
      and line.contains(share.boss.name)
  }

  missed = "{address.as_str()} on the mail to {share.boss.name}"
  match outcome {
    :sent => none
    :not_sent(reason) => "COULD NOT COPY {missed}: {reason}"
    :unknown(reason) => "MAY NOT HAVE COPIED {missed}: {reason}"
  }
}

pub fn withheld_line(share: Share, address: smtp.Address) -> Text {
  "left {address.as_str()} off the mail to {share.boss.name}, as a boss gets only their own walls"
}

// Only a plan with muck or a drive has the Hidden column.
fn wall_table(findings: [Finding], has_cover: Bool) -> Text {
  heading: List<Text> = [
    "Wall", "Verdict", "ELOS m", "Limit m", "Scanned", "Hidden", "Blast design",
  ]
  var rows = [heading] + findings.map(wall_row)
  var aligns: List<unicode.Align> = [:left, :left, :right, :right, :right, :right, :left]
  if not has_cover {
    column = heading.find("Hidden") else panic("it's in the heading")
    for edit row in rows { _ = row.remove(column) }
    _ = aligns.remove(column)
  }

  unicode.format_table(rows, aligns)
}

fn wall_row(found: Finding) -> List<Text> {
  [
    found.wall,
    found.verdict().label,
    found.measurement.map(measured => "{measured.overbreak}") else "-",
    "{found.design.limit}",
    found.measurement.map(measured => "{measured.scanned_percent}%") else "-",
    "{(found.hidden.count() * 100).ceil_div(found.hidden.patches)}%",
    found.design.name,
  ]
}
