// Groups nearby defects into digs.
import ./feet { Foot, Stretch }

// Defects that are closer together than this share a dig.
pub type Gap = Int where 2 <= it <= 100, "Enter a whole number of feet, from 2 to 100."

// Returns the digs for defects at these feet, starting from the house.
pub fn group(defects: [Foot], gap: Gap) -> List<Stretch> {
  // No defect is left out.
  claim every foot in defects {
    any dig in result { dig.has(foot) }
  }

  // The last foot of a dig is at least the gap from the first foot of any later one.
  claim every i in 0..result.size {
    every j in i + 1..result.size { result[j].from - (result[i].to - 1) >= gap }
  }

  // Nobody pays for more digging than the defects call for.
  claim every dig in result { defects.has(dig.from) and defects.has(dig.to - 1) }
  claim every dig in result {
    every foot in dig.from..dig.to {
      any defect in defects { 0 <= foot - defect < gap - 1 }
    }
  }

  var digs = List<Stretch>()
  for foot in defects.sorted() {
    if digs.last() is some(last) and foot - (last.to - 1) < gap {
      digs[digs.size - 1] = Stretch { from: last.from, to: foot + 1 }
    } else {
      digs.push(Stretch { from: foot, to: foot + 1 })
    }
  }

  digs
}

pub proof fn close_defects_share_a_dig(defects: [Foot], gap: Gap, a: Foot, b: Foot) {
  require defects.has(a) and defects.has(b) and a <= b < a + gap
  claim any dig in group(defects, gap) { dig.from <= a and b < dig.to }
}

pub proof fn no_foot_is_in_two_digs(defects: [Foot], gap: Gap) {
  spec digs = group(defects, gap)
  claim every i in 0..digs.size {
    every j in i + 1..digs.size { digs[i].to <= digs[j].from }
  }
}
