// What a pipe can take. The server refuses anything else, so the page warns of no lapse for it.
import ./defects { max_defects }
import ./feet { Distance, Foot, Length }

pub fn is_on_pipe(foot: Foot, length: Length) -> Bool { foot < length }

pub fn has_room_for_defect(unrepaired: Size) -> Bool { unrepaired < max_defects }

// Whether an edit can give a pipe a new county line, along with this length. The server has its own
// words for each way that it can't, so `Pipe.set_details` claims to agree with this.
pub fn can_move_line(
  line: Distance,
  length: Length,
  defective_feet: [Foot],
  has_finished_dig: Bool,
) -> Bool {
  line <= length and not has_finished_dig and defective_feet.all(foot => is_on_pipe(foot, length))
}
