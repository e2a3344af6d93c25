// Writes the mail for one shift boss. It's given only that boss's share of the walls.
import smtp
import ./finding { Finding }
import ./plan { Plan }
import ./routing { Share }

const explanation = """
  Overbreak is the equivalent linear overbreak and slough (ELOS): the volume
  beyond the design divided by the wall's area. Underbreak is the same for rock
  left short of the design, and is never taken off the overbreak.
  """

pub fn mail_for(share: Share, stope: Plan) -> smtp.Mail {
  claim result.to.size == 1 and result.to[0].address == share.boss.address
  claim result.cc.map(cc => cc.address) == share.copies(stope).to and result.bcc.is_empty()

  // No good news is copied, and these walls reach no other boss, nor anyone outside the plan.
  claim if not routing.has_wall_over_limit(share.findings) { result.cc.is_empty() }
  claim every cc in result.cc {
    stope.copy_to.has(cc.address) and not routing.is_another_boss(cc.address, share.boss, stope)
  }

  // Between its opening and the explanation, it has each of the boss's walls in order, and no
  // other.
  claim result.text.bytes
    == opening(share.boss.name, stope.stope).bytes
      + share.findings.flat_map(found => paragraph(found).bytes)
      + "{explanation}\n".bytes
  claim result.html is none and result.attachments.is_empty() and result.headers.is_empty()

  // Mail programs seldom use a fixed-width font, so each wall has a paragraph and not a table's
  // row.
  var text = opening(share.boss.name, stope.stope)
  for found in share.findings { text.add(paragraph(found)) }
  smtp.Mail {
    sender: smtp.Mailbox { name: "", address: stope.sender },
    to: [smtp.Mailbox { name: share.boss.name, address: share.boss.address }],
    cc: share.copies(stope).to.map(address => smtp.Mailbox { name: "", address }),
    subject: subject(stope.stope, share.findings),
    text: "{text}{explanation}\n",
  }
}

fn opening(boss: Str, stope: Str) -> Text {
  "{boss},\n\nThese are your walls in stope {stope}.\n\n"
}

fn subject(stope: Str, findings: [Finding]) -> Text {
  flagged = findings.count(found => found.is_flagged())
  unclear = findings.count(found => found.verdict() is :not_scanned | :needs_rescan)
  hidden = findings.count(found => found.verdict() == :mostly_hidden)
  walls = findings.size.with_noun("wall", "walls")
  var text = "Stope {stope} overbreak: {flagged} of {walls} over limit"
  if unclear > 0 { text.add(", {unclear} to rescan") }
  if hidden > 0 { text.add(", {hidden} mostly hidden") }
  text
}

fn paragraph(found: Finding) -> Text {
  // It's headed by the wall's name and verdict, and gives that wall's own overbreak and limit.
  claim result.starts_with("{found.wall}: {found.verdict().label}\n")
  claim if found.measurement is some(m) { result.contains("Overbreak {m.overbreak} m") }
  claim result.contains("Limit {found.design.limit} m")

  heading = "{found.wall}: {found.verdict().label}"
  limit = "Limit {found.design.limit} m, for blast design {found.design.name}"
  hidden = hidden_line(found)
  measured = found.measurement
    else return "{heading}\n  The scan has no points on this wall.\n  {limit}\n{hidden}\n"

  area = found.area_of(found.hidden.patches - found.hidden.count())
  volume = (F64(measured.overbreak) * area).to_fixed(1)
  """
    {heading}
      Overbreak {measured.overbreak} m ({volume} m3 over {area.to_fixed(1)} m2)
      {limit}
      Deepest {measured.deepest} m, underbreak {measured.underbreak} m, {measured.scanned_percent}% scanned
    {hidden}

    """
}

// It's empty if none of the wall is hidden.
fn hidden_line(found: Finding) -> Text {
  if found.hidden.count() == 0 { return "" }
  by_muck = found.area_of(found.hidden.by_muck).to_fixed(1)
  by_drives = found.area_of(found.hidden.by_drives).to_fixed(1)
  "  Hidden {by_muck} m2 by muck and {by_drives} m2 by drives\n"
}
