// Plans for the tests of other modules, as values that can be changed and then written as JSON.
// They don't share the program's types, so that the tests check the names of a plan's fields too.
import json { Json }

pub type Place = [F64; 3]

// A field that's none is left out of the text.
pub data Draft is Json {
  stope: Text = "880-3",
  sender: Text = "survey@mine.example",
  designs: List<DesignDraft>,
  bosses: List<BossDraft> = [ana_reyes],
  copy_to: List<Text>? = none,
  walls: List<WallDraft>,
  muck: [Place; 3]? = none,
  drives: List<DriveDraft>? = none,
}

pub data DesignDraft { name: Text, limit: F64 }
pub data BossDraft { name: Text, email: Text }
pub data WallDraft { name: Text, design: Text, boss: Text?, outward: Place, corners: List<Place> }
pub data DriveDraft { name: Text, from: Place, to: Place, width: F64, height: F64 }

pub const ana_reyes = BossDraft { name: "Ana Reyes", email: "ana@mine.example" }
pub const tom_okafor = BossDraft { name: "Tom Okafor", email: "tom@mine.example" }
pub const ground_and_captain: List<Text> = ["ground@mine.example", "captain@mine.example"]

// Returns a plan whose only boss is Ana Reyes, and whose only blast design is Vein 64.
pub fn plan_of(walls: [WallDraft], limit: F64) -> Draft {
  Draft { designs: [DesignDraft { name: "Vein 64", limit }], walls: copy walls }
}

// The same, with Tom Okafor too and a limit of 0.3 m.
pub fn two_boss_plan(walls: [WallDraft]) -> Draft {
  Draft { ..plan_of(walls, 0.3), bosses: [ana_reyes, tom_okafor] }
}

// Returns a wall for such a plan.
pub fn wall(name: Str, outward: Place, corners: [Place]) -> WallDraft {
  WallDraft { name, design: "Vein 64", boss: ana_reyes.name, outward, corners: copy corners }
}

pub fn WallDraft.given_to(self, boss: Text?) -> WallDraft { WallDraft { ..self, boss } }

// Returns the muck for a level pile whose top is `z` metres up the mine grid.
pub fn level_muck(z: F64) -> [Place; 3] { [[0, 0, z], [1, 0, z], [0, 1, z]] }

pub fn Draft.text(self) -> Text { json.encode(self) }
