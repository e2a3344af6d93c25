// What the survey found on one wall, and the verdict on it.
import ./overbreak
import ./plan { Design, Name }
import ./surface { Hidden, Measurement }

// With less of a wall scanned than this, a low overbreak is mostly a guess.
const min_scanned_percent = 50

pub data Finding {
  wall: Name,
  boss: Name?,
  design: Design,
  area: F64,  // The whole wall's, including what's hidden.
  hidden: Hidden,
  measurement: Measurement?,  // It's none if the scan missed the wall, or all of it is hidden.
}

pub table Verdict | label: Str {
  over_limit      | "OVER LIMIT"
  mostly_hidden   | "mostly hidden"
  not_scanned     | "not scanned"
  needs_rescan    | "needs rescan"
  within_limit    | "within limit"
}

pub fn Finding.verdict(self) -> Verdict {
  claim (result == :over_limit) == (@measurement is some(m) and m.overbreak > @design.limit)
  claim if result == :within_limit { @measurement is some(m) and m.scanned_percent >= 50 }

  // Unless it's flagged, a wall that's more than half hidden is called that, and no other is.
  claim (result == :mostly_hidden)
    == (result != :over_limit and 2 * (@hidden.by_muck + @hidden.by_drives) > @hidden.patches)

  // Nobody is told that a wall is fine when most of it couldn't be seen.
  claim if result == :within_limit {
    @hidden.patches - @hidden.by_muck - @hidden.by_drives >= @hidden.by_muck + @hidden.by_drives
  }

  if @measurement is some(measured) and overbreak.exceeds(measured.overbreak, @design.limit) {
    return :over_limit
  }

  if @hidden.count() * 2 > @hidden.patches { return :mostly_hidden }
  measured = @measurement else return :not_scanned
  if measured.scanned_percent < min_scanned_percent { :needs_rescan } else { :within_limit }
}

// Returns the area of that many of the wall's patches.
pub fn Finding.area_of(self, patches: Int) -> F64 { @area * (F64(patches) / F64(@hidden.patches)) }

pub fn Finding.is_flagged(self) -> Bool {
  claim result == (@measurement is some(m) and m.overbreak > @design.limit)

  @verdict() == :over_limit
}
