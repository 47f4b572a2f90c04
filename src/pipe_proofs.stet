// What a finding or a finished dig does to the rest of a pipe. The server runs none of this.
part of pipe

// An agreement lapses if a finding changes its price, and stands if it doesn't, unless it would
// take over feet that have another answer. Nothing calls this. It takes the steps that the server
// does for a finding, so that they can be proved together.
pub fn lapses_just_when_price_changes(
  take pipe: Pipe,
  gap: Gap,
  agreed: Answer,
  finding: Finding,
) -> Bool {
  require agreed.choice is :agreed and pipe.answers.has(agreed) and pipe.plan(gap).upholds(agreed)
  claim result

  spec was = pipe
  pipe.record(finding) catch _ { return true }
  proof offers_only_grow(was, pipe, gap, agreed.feet)
  others = pipe.answers.filter(answer => answer != agreed)
  spec recorded = pipe
  extended = pipe.extend_agreements(gap)
  lapsed = pipe.lapse_answers(gap)
  dig = pipe.digs(gap).first_where(it => it.overlaps(agreed.feet)) else return false
  feet = dig.private_part(pipe.details.county_line) else return false
  price = terms.dig_price(dig, pipe.details.county_line, agreed.rate, agreed.minimum)
  takes_over = feet != agreed.feet and others.any(other => other.feet.overlaps(feet))
  if price != agreed.price() or takes_over {
    return lapsed.has(agreed) and not pipe.answers.has(agreed)
  }

  standing = Answer { ..agreed, feet }
  prove feet.covers(agreed.feet) and recorded.digs(gap) == pipe.digs(gap)
  if feet == agreed.feet {
    prove every later in extended { not later.feet.overlaps(feet) }
  } else {
    prove terms.price(feet, agreed.rate) > terms.price(agreed.feet, agreed.rate)
    prove recorded.plan(gap).extension_of(agreed, recorded.answers) == standing
    prove extended.has(standing)
  }

  prove pipe.plan(gap).upholds(standing)
  pipe.answers.has(standing) and standing.price() == agreed.price() and not lapsed.has(agreed)
}

// A finding can only add feet to an offer.
proof fn offers_only_grow(was: Pipe, now: Pipe, gap: Gap, offer: Stretch) {
  require every defect in was.defects { now.defects.has(defect) }
  require was.offers(gap).has(offer)
  claim any dig in now.digs(gap) { dig.overlaps(offer) }
  claim every dig in now.digs(gap) {
    if dig.overlaps(offer) { dig.from <= offer.from and offer.to <= dig.to }
  }

  (before, after) = (was.defective_feet(), now.defective_feet())
  prove every foot in before { after.has(foot) }
  if was.digs(gap).first_where(it => it.private_part(was.details.county_line) == offer)
      is some(dig) {
    prove after.has(dig.from)
    prove every grown in now.digs(gap) {
      if grown.overlaps(offer) { grown.from <= dig.from and dig.to <= grown.to }
    } by {
      digs.digs_only_grow(before, after, gap, dig, grown)
    }
  }
}

// Taking defects out of one dig doesn't move any other.
proof fn other_digs_stay(was: Pipe, now: Pipe, gap: Gap, dig: Stretch) {
  require every defect in now.defects { was.defects.has(defect) }
  require every defect in was.defects { dig.has(defect.finding.at) or now.defects.has(defect) }
  claim if was.digs(gap).has(dig) {
    every other in was.digs(gap) { other == dig or now.digs(gap).has(other) }
  }

  if not was.digs(gap).has(dig) { return }
  (before, after) = (was.defective_feet(), now.defective_feet())
  prove every foot in after { before.has(foot) }
  prove every foot in before { dig.has(foot) or after.has(foot) }
  prove every other in was.digs(gap) { other == dig or now.digs(gap).has(other) } by {
    prove not other.overlaps(dig)
    digs.group_finds_just_the_digs(before, gap, other)
    digs.group_finds_just_the_digs(after, gap, other)
  }
}

proof fn other_offers_stay(was: Pipe, now: Pipe, gap: Gap, dig: Stretch) {
  spec line = was.details.county_line

  require now.details.county_line == line
  require if was.digs(gap).has(dig) {
    every other in was.digs(gap) { other == dig or now.digs(gap).has(other) }
  }

  claim if was.digs(gap).has(dig) {
    every offer in was.offers(gap) {
      dig.private_part(line) == offer or (not offer.overlaps(dig) and now.offers(gap).has(offer))
    }
  }
}
