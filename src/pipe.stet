// All that's saved about one pipe.
part answers
part earlier_releases/saved_pipes
part pipe_proofs
part repairs

import calls
import email { Email }
import time
import unicode
import server/store
import ../share/defects { Defect, Finding, max_defects }
import ../share/digs { Gap }
import ../share/feet { Distance, Foot, Length, Stretch }
import ../share/forecast { Forecast, Spot }
import ../share/plans { Answer, Plan }
import ../share/reasons
import ../share/refusals
import ../share/room
import ../share/terms { Minimum, Rate, Terms, Usd }

pub type Address = Text
  where not it.is_blank() and it.char_count() <= 120, "Enter an address of up to 120 characters."

pub type OwnerName = Text
  where not it.is_blank() and it.char_count() <= 100, "Enter a name of up to 100 characters."

// `county_line` is where the county's responsibility begins.
pub data Details {
  address: Address,
  owner_name: OwnerName,
  owner_email: Email,
  length: Length,
  county_line: Distance,
}

// Two spellings of an address have the same key if they differ only in capitals or spacing.
// Pasted text can have any of Unicode's spaces, and characters that can't be seen.
pub fn Details.address_key(self) -> Text { @address_key_without(reasons.is_invisible) }

fn Details.address_key_without(self, is_ignored: fn(Char) -> Bool) -> Text {
  var plain = ""
  for c in @address.chars {
    if not is_ignored(c) {
      plain.push_char(if c.is_space() { ' ' } else { c })
    }
  }

  unicode.name_key(plain).words().list().join(" ")
}

// The digs aren't saved, but worked out from the defects, so the two can't disagree.
pub data Pipe {
  details: Details,
  defects: List<Defect> = [],  // those that haven't been repaired
  defects_found: Int = 0,
  answers: List<Answer> = [],
  lapsed: List<Answer> = [],  // until their feet are answered for again
  stage: Stage = :inspected,
  moves: Int = 0,  // how often the job has been booked, opened, closed or reopened
  repairs: List<Repair> = [],
  has_inherited_name: Bool = false,  // The email address has changed since the name last did.
} where details.county_line <= details.length

pub fn Pipe.owner(self) -> Text { "{@details.owner_email}" }

// A name that was entered for another email address may say who had the pipe before.
pub fn Pipe.details_for_homeowner(self) -> Details {
  if @has_inherited_name { Details { ..@details, owner_name: "Homeowner" } } else { @details }
}

pub fn Pipe.defective_feet(self) -> List<Foot> { @defects.map(defect => defect.finding.at) }

pub fn Pipe.digs(self, gap: Gap) -> List<Stretch> { digs.group(@defective_feet(), gap) }

pub fn Pipe.defects_in(self, feet: Stretch) -> List<Defect> {
  @defects.filter(defect => feet.has(defect.finding.at))
}

// What's true when the crew amend `was`, by giving it new details or removing a defect. That
// answers no offer and changes no finished dig. Until the pipe is saved, only a new homeowner ends
// an agreement, and not in an open trench.
pub spec fn Pipe.is_amended_from(self, was: Pipe) -> Bool {
  is_same_owner = @details.owner_email == was.details.owner_email
  adds_no_answer = every answer in @answers { is_same_owner and was.answers.has(answer) }
  keeps_agreements = every answer in was.answers {
    if answer.choice is :agreed and (is_same_owner or was.stage is :open) { @answers.has(answer) }
  }

  adds_no_answer
    and keeps_agreements
    and @repairs == was.repairs
    and (was.repairs.is_empty() or @details.county_line == was.details.county_line)
    and (@stage is not :closed or was.stage is :closed)
    and (@moves > was.moves or (@moves == was.moves and @stage == was.stage))
}

pub fn Pipe.set_details(edit self, details: Details) {
  claim if succeeds { @is_amended_from(old self) and identical(@details, details) }
  claim @defects == old @defects and @defects_found == old @defects_found

  // The page goes by this, to warn of no lapse for a county line that would be refused.
  claim if details.county_line != old @details.county_line
      and details.owner_email == old @details.owner_email {
    (line, length) = (details.county_line, details.length)
    succeeds == room.can_move_line(line, length, old @defective_feet(), old @repairs.size > 0)
  }

  if @defects.first_where(defect => defect.finding.at >= details.length) is some(lost) {
    fail calls.invalid("That would leave “{lost.finding.label()}” off the pipe.", field: "length")
  }

  if @repairs.any(repair => repair.feet.to > details.length) {
    fail calls.invalid("That would leave a finished dig off the pipe.", field: "length")
  }

  is_new_owner = details.owner_email != @details.owner_email
  if is_new_owner and @stage is :open and @has_agreement() {
    fail calls.invalid(refusals.new_email_in_open_trench, field: "owner_email")
  }

  if details.county_line != @details.county_line {
    if not @repairs.is_empty() {
      fail calls.invalid("The county line can't move once a dig is finished.", field: "county_line")
    }

    @reopen_job()
  }

  if is_new_owner { (@answers, @lapsed) = ([], []) }
  is_same_name = details.owner_name == @details.owner_name
  @has_inherited_name = is_same_name and (is_new_owner or @has_inherited_name)
  @details = details
}

pub fn Pipe.record(edit self, finding: Finding) {
  // Only saving the pipe lapses an agreement.
  claim every answer: Answer {
    if answer.choice is :agreed { @answers.has(answer) == (old @answers).has(answer) }
  }

  claim if old @has_one_answer_each() { @has_one_answer_each() }
  claim if succeeds { @defective_feet() == old @defective_feet() + [finding.at] }
  claim if succeeds {
    @answers == (old @answers).filter(answer => answer.choice is not :closed)
  }

  if not room.is_on_pipe(finding.at, @details.length) {
    fail calls.invalid("The pipe ends at {@details.length} ft. Enter less than that.", field: "at")
  }

  if not room.has_room_for_defect(@defects.size) {
    fail calls.invalid("A pipe can't have more than {max_defects} unrepaired defects.")
  }

  @reopen_job()
  @defects_found += 1
  @defects.push(Defect { number: @defects_found, finding })
}

// This pipe is `was`, less its first defect that has this number.
pub spec fn Pipe.is_without(self, number: Int, was: Pipe) -> Bool {
  position = was.defects.find_where(defect => defect.number == number) else return false
  identical(self, Pipe { ..was, defects: @defects })
    and @defects == was.defects[..position] + was.defects[position + 1..]
}

pub fn Pipe.remove_defect(edit self, number: Int) -> Finding {
  claim if succeeds { @is_without(number, old self) }

  position = @defects.find_where(defect => defect.number == number)
    else fail calls.invalid("That defect has already been removed or repaired.")
  @defects.remove(position).finding
}
