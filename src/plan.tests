import ./veins { Vein }

const example: Str = embed "../example/plan.json"

// Returns why the example is refused after one change to its text.
fn refusal(from: Str, to: Str) -> Text {
  _ = parse(example.replace(from, to)) catch e { return e.message }
  "accepted"
}

test "each wall has its own design's limit, and its boss if it has one" {
  plan = parse(example)
  expect plan.walls.map(wall => wall.design.limit) == [0.6, 0.3, 0.6, 0.6, 0.3]
  expect plan.walls[2].boss == "Tom Okafor"
  expect plan.walls[4].boss is none
  expect plan.bosses[1].address.as_str() == "tom@mine.example"
}

test "a plan that leaves a wall's limit in doubt is refused" {
  expect refusal(`"name": "Smooth wall B"`, `"name": "Smooth wall C"`)
    == `wall "Hanging wall": no blast design is named "Smooth wall B"`
  expect refusal(`"name": "Smooth wall B"`, `"name": "Production 89"`)
    == `the blast design "Production 89" is listed twice`
  expect refusal("0.3", each("-0.3", "0.3004", `0.3, "limit": 9`)).contains("limit")
}

test "a plan that could send a wall to the wrong person is refused" {
  expect refusal("Tom Okafor", "Ana Reyes") == `the boss "Ana Reyes" is listed twice`
  expect refusal("tom@", "ANA@") == `the email address "ana@mine.example" is listed twice`
  expect refusal("tom@", "x@y.example, tom@")
    == `"x@y.example, tom@mine.example" isn't an email address`
  expect refusal("North end", "South end") == `the wall "South end" is listed twice`
}

test "a mistake says where it is" {
  expect refusal("[0, 0, 1]", "[1, 0, 0]").starts_with(`wall "Back": "outward" must point`)
  expect refusal(`"boss"`, `"bos"`).ends_with("line 14: bos isn't allowed here. Did you mean boss?")
  expect refusal("[0, 0, 1]", each("[0, 1]", "[0, 0, 1e9]")).contains("walls[4].outward")
  expect refusal("1240-7", each(" ", `a\nBcc: x`)) == `"stope": must be one line of text`
  expect parse(
    `{"stope": "a", "sender": "a@b.example", "designs": [], "bosses": [], "walls": []}`
  ) fails Invalid { message: "it has no walls" }
}

// Returns why the example is refused once it has these fields too.
fn refusal_with(fields: Str) -> Text { refusal(`"walls":`, "{fields}, \"walls\":") }

fn copy_refusal(entries: Str) -> Text { refusal_with("\"copy_to\": [{entries}]") }

test "anyone may be copied, even the sender, or nobody" {
  expect copy_refusal(each("", `"ground@mine.example", "survey@mine.example"`)) == "accepted"
  expect parse(example).copy_to.is_empty()
}

test "an entry of copy_to that isn't an address is named" {
  entry = each("Geotech", "", "a@mine.example, b@mine.example", "Cap <cap@mine.example>")
  expect copy_refusal("\"ground@mine.example\", \"{entry}\"")
    == "\"{entry}\" isn't an email address"
  expect copy_refusal(`"a@mine.example\r\nBcc: b@mine.example"`).ends_with("isn't an email address")
  expect copy_refusal(each("7", "null")).contains("copy_to[0]")
}

test "an address that's in copy_to twice is named, whatever its case" {
  first = each("ground@mine.example", "Ground@mine.example", "ground@MINE.example")
  expect copy_refusal("\"{first}\", \"captain@mine.example\", \"ground@mine.example\"")
    == `the copy_to address "ground@mine.example" is listed twice`
}

const ramp = `{"name": "Ramp", "from": [0, 0, 0], "to": [9, 0, 1], "width": 4, "height": 5}`

test "muck that can't be used is named" {
  expect refusal_with(`"muck": [[0, 0, 0], [6, 0, 0], [0, 1, 1]]`) == "accepted"
  expect refusal_with(`"muck": [[0, 0, 0], [6, 0, 0], [0, 1, 2]]`)
    == "muck: its plane must be no steeper than 60 degrees"
  expect refusal_with(`"muck": [[0, 0, 0], [6, 0, 0], [3, 0, 0]]`)
    == "muck: its three points must make a plane, so they can't be in one line"
  points = each("", "[0, 0, 0], [6, 0, 0]", "[0, 0, 0], [6, 0, 0], [0, 1, 1], [6, 1, 1]")
  expect refusal_with("\"muck\": [{points}]").starts_with(`"muck`)
}

// Returns why the example is refused with two drives, of which the second has one change.
fn drive_refusal(from: Str, to: Str) -> Text {
  refusal_with("\"drives\": [{ramp.replace("Ramp", "Cross-cut")}, {ramp.replace(from, to)}]")
}

test "a drive that can't be used is named" {
  expect drive_refusal("Ramp", "Footwall") == "accepted"
  expect drive_refusal(each("4", "5"), each("0", "-1e9"))
    == `drive "Ramp": its width and height must be more than 0`
  expect drive_refusal("9", "0.09")
    == `drive "Ramp": its ends must be at least 0.1 m apart, seen from above`
  expect drive_refusal("Ramp", "Cross-cut") == `the drive "Cross-cut" is listed twice`
  expect drive_refusal("Ramp", each(" ", `a\nb`)) == `"drives[1].name": must be one line of text`
  expect drive_refusal("width", "widht").ends_with("widht isn't allowed here. Did you mean width?")
}

type SizeCm = Int where 10 <= it <= 4000

// How one wall was written in the plan. Its `rank` decides where it comes.
data Written { is_backward: Bool, is_clockwise: Bool, rank: u8 }

test "a stope of any size is accepted only if each wall with another across from it looks outward" (
  size: [SizeCm; 3],
  is_dipping: Bool,
  written: [Written; 5],
) {
  [width, length, height] = size.map(cm => F64(cm) / 100.0) else panic("it has three")
  vein = Vein { width, length, height, is_dipping, is_closed: true }
  var file = json.decode_strict<PlanFile>(vein.plan(0.3).text()), walls = List<WallEntry>()

  // The back has no floor, so nothing can check it.
  across = ["Hanging wall", "Footwall", "Far end", "End"]
  var expected: Text? = none
  for at in [0, 1, 2, 3, 4].sorted_by(at => written[at].rank) {
    var wall = copy file.walls[at]
    if written[at].is_clockwise { wall.corners.reverse() }
    if written[at].is_backward {
      for edit part in wall.outward { part = -part }
      if expected is none and across.get(at) is some(other) {
        expected = "wall \"{wall.name}\": \"{other}\" is behind it."
      }
    }

    walls.push(wall)
  }

  file.walls = walls
  _ = resolve(file) catch e {
    expect expected is some(start) and e.message.starts_with(start)
    return
  }

  expect expected is none
}
