// A rectangle of a grid's patches around a centre. Every search near a patch goes through one.
//
// There are two ways to divide it in four, to ask whether something is on every side of the centre:
//
//     quarters        diagonals
//     1 1 1 0 0       1 1 . 0 0
//     1 1 1 0 0       1 1 . 0 0
//     2 2 + 0 0       . . + . .
//     2 2 3 3 3       2 2 . 3 3
//     2 2 3 3 3       2 2 . 3 3
//
// The diagonals leave out the centre's own row and column. So four points in a cross are in all of
// the quarters, and in none of the diagonals. Clutter goes by the diagonals, and every other rule
// by the quarters. Changing either to the other would change walls' figures.

// Its edges are counted in patches from the centre. It stops just before `right` and `top`.
//
// A search that keeps a tally loops over those ranges itself. An Iterator would hide the two loops,
// but made measuring a rough wall over twice as slow.
pub data Window {
  centre: Int,
  row_length: Int,  // That of the whole grid.
  left: Int,
  right: Int,
  bottom: Int,
  top: Int,
}

// One of a window's patches, and how many patches across and up it is from the centre.
pub data Neighbour { patch: Int, across: Int, up: Int }

pub fn Window.patch_at(self, across: Int, up: Int) -> Int { @centre + up * @row_length + across }

pub fn Window.any(self, matches: fn(Neighbour) -> Bool) -> Bool {
  for up in @bottom..@top {
    for across in @left..@right {
      if matches(Neighbour { patch: @patch_at(across, up), across, up }) { return true }
    }
  }

  false
}

// Returns the patches that match, along each row in turn.
pub fn Window.filter(self, matches: fn(Neighbour) -> Bool) -> List<Int> {
  var found = List<Int>()
  for up in @bottom..@top {
    for across in @left..@right {
      patch = @patch_at(across, up)
      if matches(Neighbour { patch, across, up }) { found.push(patch) }
    }
  }

  found
}

pub fn Window.diagonals(self) -> [Window; 4] {
  [
    Window { ..self, left: 1, bottom: 1 },
    Window { ..self, right: 0, bottom: 1 },
    Window { ..self, right: 0, top: 0 },
    Window { ..self, left: 1, top: 0 },
  ]
}

// Each quarter has just one of the four axes, so matches along a single row can't surround a patch.
pub fn quarter_of(across: Int, up: Int) -> Int {
  if across > 0 and up >= 0 { 0 } else if up > 0 { 1 } else if across < 0 { 2 } else { 3 }
}
