// Decides who is told about each wall, and in what order.
import smtp
import ./finding { Finding }
import ./mailbox
import ./plan { Boss, Plan }

// One boss's walls. Only this module can make one, so a mail can't hold anyone else's.
pub type Share { pub readonly boss: Boss, pub readonly findings: List<Finding> }
  claim every found in @findings { found.boss == @boss.name }
  claim has_flagged_first(@findings)

pub data Routing { shares: List<Share>, unassigned: List<Finding> }

spec fn has_flagged_first(findings: [Finding]) -> Bool {
  every i in 0..findings.size {
    every j in 0..i {
      if findings[i].is_flagged() { findings[j].is_flagged() }
    }
  }
}

spec fn lists(findings: [Finding], found: Finding) -> Bool {
  any each in findings { identical(each, found) }
}

pub spec fn has_no_repeats(findings: [Finding]) -> Bool {
  every i in 0..findings.size {
    every j in 0..i { findings[i].wall != findings[j].wall }
  }
}

spec fn is_drawn_from(some_walls: [Finding], findings: [Finding]) -> Bool {
  has_no_repeats(some_walls) and every found in some_walls { lists(findings, found) }
}

spec fn have_none_in_common(findings: [Finding], others: [Finding]) -> Bool {
  every found in findings {
    every other in others { found.wall != other.wall }
  }
}

// A wall is unassigned if it names no boss, or one who isn't in `bosses`. A boss with no walls gets
// no share.
pub fn route(findings: [Finding], bosses: [Boss]) -> Routing {
  proved require plan.are_different_people(bosses)
  proved require has_no_repeats(findings)
  claim every share in result.shares { bosses.has(share.boss) }

  // No boss has two shares, no wall is in a list twice, and no list has a wall that wasn't given.
  claim plan.are_different_people(result.shares.map(share => share.boss))
  claim is_drawn_from(result.unassigned, findings)
  claim every share in result.shares { is_drawn_from(share.findings, findings) }

  // Nor is a wall in two lists.
  claim every i, share in result.shares {
    have_none_in_common(share.findings, result.unassigned) and every j in 0..i {
      have_none_in_common(share.findings, result.shares[j].findings)
    }
  }

  // No wall is lost.
  claim every found in findings {
    lists(result.unassigned, found) or any share in result.shares { lists(share.findings, found) }
  }

  // The unassigned list puts its flagged walls first too.
  claim has_flagged_first(result.unassigned)

  // A wall isn't set aside while it has a boss to go to.
  claim every found in result.unassigned {
    every boss in bosses { found.boss != boss.name }
  }

  Routing {
    shares: bosses.map(boss => share_of(boss, findings)).filter(share => share.findings.size > 0),
    unassigned: flagged_first(
      findings.filter(found => bosses.all(boss => found.boss != boss.name))
    ),
  }
}

fn share_of(boss: Boss, findings: [Finding]) -> Share {
  claim result.boss == boss
  claim if has_no_repeats(findings) { is_drawn_from(result.findings, findings) }
  claim every found in findings {
    if found.boss == boss.name { lists(result.findings, found) }
  }

  Share { boss, findings: flagged_first(findings.filter(found => found.boss == boss.name)) }
}

// Otherwise the walls stay in the plan's order.
fn flagged_first(findings: [Finding]) -> List<Finding> {
  claim has_flagged_first(result)
  claim if has_no_repeats(findings) { has_no_repeats(result) }
  claim every found in findings { lists(result, found) }
  claim every found in result { lists(findings, found) }

  findings.filter(found => found.is_flagged()) + findings.filter(found => not found.is_flagged())
}

// The addresses of `copy_to` that a mail is copied to, and those that it's withheld from.
pub data Copies { to: List<smtp.Address> = [], withheld: List<smtp.Address> = [] }

pub spec fn has_wall_over_limit(findings: [Finding]) -> Bool {
  any found in findings {
    found.measurement is some(m) and m.overbreak > found.design.limit
  }
}

pub spec fn is_another_boss(address: smtp.Address, own: Boss, stope: Plan) -> Bool {
  any boss in stope.bosses {
    boss.name != own.name and boss.address.as_str().lower_ascii() == address.as_str().lower_ascii()
  }
}

// A boss receives only their own walls, so another boss is left off even if the plan copies them.
pub fn Share.copies(self, stope: Plan) -> Copies {
  // With a wall over its limit, it goes to all of `copy_to` in order, apart from the other bosses.
  claim if has_wall_over_limit(@findings) {
    result.to == stope.copy_to.filter(address => not is_another_boss(address, @boss, stope))
      and result.withheld == stope.copy_to.filter(address => is_another_boss(address, @boss, stope))
  } else {
    result.to.is_empty() and result.withheld.is_empty()
  }

  if not @findings.any(found => found.is_flagged()) { return Copies {} }
  Copies {
    to: stope.copy_to.filter(address => not @is_kept_from(address, stope)),
    withheld: stope.copy_to.filter(address => @is_kept_from(address, stope)),
  }
}

fn Share.is_kept_from(self, address: smtp.Address, stope: Plan) -> Bool {
  claim result == is_another_boss(address, @boss, stope)

  stope.bosses.any(boss => boss.name != @boss.name and mailbox.is_same(boss.address, address))
}
