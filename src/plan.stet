// Reads a stope's plan: its walls, the blast designs that they were fired under, the bosses, who
// is copied, and any muck and drives.
import json { Json }
import smtp
import ./cover { Cover, Drive, Muck }
import ./face { Face }
import ./mailbox
import ./overbreak { Limit }
import ./sides
import ./vector { Coordinate }

// Names go into mail headers and tables, so they're kept to one line.
pub type Name = Text
  where not it.is_blank() and not it.chars.any(c => c.is_unsafe_to_print()),
    "must be one line of text"

pub data Design is Json { name: Name, limit: Limit }
pub data Boss { name: Name, address: smtp.Address }
pub data Wall { name: Name, design: Design, boss: Name?, face: Face }

pub type Plan {
  pub readonly stope: Name,
  pub readonly sender: smtp.Address,
  pub readonly bosses: List<Boss>,
  pub readonly copy_to: List<smtp.Address>,
  pub readonly walls: List<Wall>,
  pub readonly cover: Cover,
}
  claim every i in 0..@walls.size {
    every j in 0..i { @walls[i].name != @walls[j].name }
  }
  claim are_different_people(@bosses)

// No two have one name or one address.
pub spec fn are_different_people(bosses: [Boss]) -> Bool {
  every i in 0..bosses.size {
    every j in 0..i {
      bosses[i].name != bosses[j].name and bosses[i].address.as_str() != bosses[j].address.as_str()
    }
  }
}

pub data Invalid { message: Text }

// The plan as it's written in its file.
data PlanFile is Json {
  stope: Name,
  sender: Text,
  designs: List<Design>,
  bosses: List<BossEntry>,
  copy_to: List<Text> = [],
  walls: List<WallEntry>,
  muck: [[Coordinate; 3]; 3]?,
  drives: List<DriveEntry> = [],
}

data BossEntry is Json { name: Name, email: Text }

data WallEntry is Json {
  name: Name,
  design: Name,
  boss: Name?,
  outward: [Coordinate; 3],
  corners: List<[Coordinate; 3]>,
}

data DriveEntry is Json {
  name: Name,
  from: [Coordinate; 3],
  to: [Coordinate; 3],
  width: F64,
  height: F64,
}

pub fn parse(text: Str) -> Plan {
  resolve(json.decode_strict<PlanFile>(text) catch e { fail Invalid { message: "{e}" } })
}

fn resolve(file: PlanFile) -> Plan {
  // Every wall in the file is in the plan, with its boss and the only design of the name it gives.
  claim if succeeds {
    result.walls.size == file.walls.size and every i, entry in file.walls {
      result.walls[i].name == entry.name
        and result.walls[i].boss == entry.boss
        and result.walls[i].design.name == entry.design
        and every design in file.designs {
          if design.name == entry.design { result.walls[i].design.limit == design.limit }
        }
    }
  }

  // Every boss is too, with their own address.
  claim if succeeds {
    result.bosses.size == file.bosses.size and every i, entry in file.bosses {
      result.bosses[i].name == entry.name and result.bosses[i].address.as_str() == entry.email
    }
  }

  // So is everyone to copy, in order.
  claim if succeeds {
    result.copy_to.size == file.copy_to.size
      and every i, entry in file.copy_to { result.copy_to[i].as_str() == entry }
  }

  if file.walls.is_empty() { fail Invalid { message: "it has no walls" } }
  refuse_repeats("wall", file.walls.map(wall => wall.name))
  refuse_repeats("blast design", file.designs.map(design => design.name))
  refuse_repeats("boss", file.bosses.map(boss => boss.name))
  refuse_repeats("drive", file.drives.map(drive => drive.name))

  // Two bosses with one mailbox would each receive the other's walls.
  refuse_repeats("email address", file.bosses.map(boss => mailbox.key(boss.email)))

  copy_to = file.copy_to.map(entry => parse_address(entry))
  refuse_repeats("copy_to address", file.copy_to.map(entry => mailbox.key(entry)))

  plan = Plan {
    stope: file.stope,
    sender: parse_address(file.sender),
    bosses: file.bosses.map(boss => Boss { name: boss.name, address: parse_address(boss.email) }),
    copy_to,
    walls: file.walls.map(entry => resolve_wall(entry, file.designs)),
    cover: Cover { muck: file.muck.map(resolve_muck), drives: file.drives.map(resolve_drive) },
  }

  refuse_walls_behind(plan.walls)
  plan
}

fn refuse_walls_behind(walls: [Wall]) {
  faces = walls.map(wall => wall.face)
  for wall in walls {
    other = walls[sides.wall_behind(wall.face, faces) else continue]
    fail Invalid {
      message: "wall \"{wall.name}\": \"{other.name}\" is behind it. Check the \"outward\" of "
        + "\"{wall.name}\", or, if the two are sides of a pillar, give each its own plan and scan",
    }
  }
}

fn resolve_wall(entry: WallEntry, designs: [Design]) -> Wall {
  // A wall gets the limit of the design that it names, and never another's or a default.
  claim if succeeds {
    designs.has(result.design) and result.design.name == entry.design
  }

  claim if succeeds { result.name == entry.name and result.boss == entry.boss }

  design = designs.first_where(each => each.name == entry.design) else fail Invalid {
    message: "wall \"{entry.name}\": no blast design is named \"{entry.design}\"",
  }

  shape = Face.new(entry.corners.map(vector.of), vector.of(entry.outward)) catch problem {
    fail Invalid { message: "wall \"{entry.name}\": {problem.message}" }
  }

  Wall { name: entry.name, design, boss: entry.boss, face: shape }
}

fn resolve_muck(tops: [[Coordinate; 3]; 3]) -> Muck {
  Muck.new(vector.of(tops[0]), vector.of(tops[1]), vector.of(tops[2])) catch problem {
    fail Invalid { message: "muck: {problem.message}" }
  }
}

fn resolve_drive(entry: DriveEntry) -> Drive {
  Drive.new(vector.of(entry.from), vector.of(entry.to), entry.width, entry.height) catch problem {
    fail Invalid { message: "drive \"{entry.name}\": {problem.message}" }
  }
}

fn parse_address(text: Str) -> smtp.Address {
  smtp.Address.parse(text) else fail Invalid { message: "\"{text}\" isn't an email address" }
}

fn refuse_repeats(kind: Str, names: [Text]) {
  claim succeeds == every i in 0..names.size {
    every j in 0..i { names[i] != names[j] }
  }

  var seen = Set<Text>()
  for at, name in names {
    invariant every other: Text { seen.has(other) == names[..at].has(other) }

    if not seen.add(name) {
      fail Invalid { message: "the {kind} \"{name}\" is listed twice" }
    }
  }
}
