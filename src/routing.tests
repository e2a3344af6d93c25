import smtp
import ./plan { Design }
import ./surface { Hidden, Measurement }

type Person = ana | tom | stranger
type Outcome = over | within | missed | buried
data Case { person: Person?, outcome: Outcome }

fn boss_named(name: Str) -> Boss {
  Boss { name, address: smtp.Address.parse("{name}@mine.example") else panic("it's an address") }
}

// The wall is named after its position in the plan.
fn finding_of(position: Int, case: Case) -> Finding {
  measured = Measurement {
    overbreak: if case.outcome == :over { 0.6 } else { 0.5 },
    underbreak: 0,
    deepest: 1,
    scanned_percent: 100,
  }

  Finding {
    wall: "{position}",
    boss: case.person.map(person => "{person.name}"),
    design: Design { name: "A", limit: 0.5 },
    area: 100.0,
    hidden: Hidden { patches: 100, by_muck: if case.outcome == :buried { 51 } else { 0 } },
    measurement: if case.outcome == :missed { none } else { measured },
  }
}

// Returns the names of the walls that match, in the order that the spec asks for.
fn expected(cases: [Case], matches: fn(Person?) -> Bool) -> List<Text> {
  var names = List<Text>()
  for wants_over in [true, false] {
    for position, case in cases {
      if matches(case.person) and (case.outcome == :over) == wants_over { names.push("{position}") }
    }
  }

  names
}

fn names_of(findings: [Finding]) -> List<Text> { findings.map(found => "{found.wall}") }

test "each wall is listed exactly once, in the right place" (cases: List<Case>) {
  findings = List.filled_by(cases.size, i => finding_of(i, cases[i]))
  routed = route(findings, [boss_named("ana"), boss_named("tom")])
  expect names_of(routed.unassigned) == expected(cases, who => who is none or who == :stranger)

  var shares = List<(Text, List<Text>)>()
  for person in [Person.ana, :tom] {
    walls = expected(cases, who => who == person)
    if not walls.is_empty() { shares.push(("{person.name}@mine.example", walls)) }
  }

  expect routed.shares.map(share => ("{share.boss.address.as_str()}", names_of(share.findings)))
    == shares
}
