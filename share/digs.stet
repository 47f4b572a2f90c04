// Groups nearby defects into digs.
import ./feet { Foot, Stretch }

// Defects that are closer together than this share a dig.
pub type Gap = Int where 2 <= it <= 100, "Enter a whole number of feet, from 2 to 100."

// Returns the digs for defects at these feet, starting from the house.
pub fn group(defects: [Foot], gap: Gap) -> List<Stretch> {
  // No defect is left out.
  claim every foot in defects {
    any dig in result { dig.has(foot) }
  }

  // The last foot of a dig is at least the gap from the first foot of any later one.
  claim every i in 0..result.size {
    every j in i + 1..result.size { result[j].from - (result[i].to - 1) >= gap }
  }

  // Nobody pays for more digging than the defects call for.
  claim every dig in result { defects.has(dig.from) and defects.has(dig.to - 1) }
  claim every dig in result {
    every foot in dig.from..dig.to {
      any defect in defects { 0 <= foot - defect < gap - 1 }
    }
  }

  var digs = List<Stretch>()
  for foot in defects.sorted() {
    if digs.last() is some(last) and foot - (last.to - 1) < gap {
      digs[digs.size - 1] = Stretch { from: last.from, to: foot + 1 }
    } else {
      digs.push(Stretch { from: foot, to: foot + 1 })
    }
  }

  digs
}

pub proof fn close_defects_share_a_dig(defects: [Foot], gap: Gap, a: Foot, b: Foot) {
  require defects.has(a) and defects.has(b) and a <= b < a + gap
  claim any dig in group(defects, gap) { dig.from <= a and b < dig.to }
}

pub proof fn no_foot_is_in_two_digs(defects: [Foot], gap: Gap) {
  spec digs = group(defects, gap)
  claim every i in 0..digs.size {
    every j in i + 1..digs.size { digs[i].to <= digs[j].from }
  }
}

// What a dig is, whichever way it's worked out: a run of close defects, with no other near it.
pub spec fn is_dig(defects: [Foot], gap: Gap, dig: Stretch) -> Bool {
  is_unbroken = every foot in dig.from..dig.to {
    any defect in defects { 0 <= foot - defect < gap - 1 }
  }

  is_apart = every foot in defects {
    dig.has(foot) or dig.from - foot >= gap or foot - (dig.to - 1) >= gap
  }

  defects.has(dig.from) and defects.has(dig.to - 1) and is_unbroken and is_apart
}

pub proof fn group_finds_just_the_digs(defects: [Foot], gap: Gap, dig: Stretch) {
  claim group(defects, gap).has(dig) == is_dig(defects, gap, dig)

  prove every found in group(defects, gap) { is_dig(defects, gap, found) }

  // Two digs that overlap each contain the other, so they're the same.
  if is_dig(defects, gap, dig)
      and group(defects, gap).first_where(it => it.has(dig.from)) is some(found) {
    digs_only_grow(defects, defects, gap, dig, found)
    digs_only_grow(defects, defects, gap, found, dig)
  }
}

// More defects never shorten or split a dig.
pub proof fn digs_only_grow(defects: [Foot], more: [Foot], gap: Gap, dig: Stretch, grown: Stretch) {
  require every foot in defects { more.has(foot) }
  require is_dig(defects, gap, dig) and is_dig(more, gap, grown) and grown.overlaps(dig)
  claim grown.from <= dig.from and dig.to <= grown.to

  // If `dig` went on past either end of `grown`, it would have a defect too near that end.
  prove if dig.has(grown.from - 1) {
    any foot in defects { 0 <= grown.from - 1 - foot < gap - 1 }
  }

  prove if dig.has(grown.to + gap - 2) {
    any foot in defects { 0 <= grown.to + gap - 2 - foot < gap - 1 }
  }
}
