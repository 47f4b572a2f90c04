// A lapse can't be undone, so the crew are told of each one before they cause it.
import ../../share/plans { Answer }
import ./words { dollars }

pub view LapseWarnings(lapsing: List<Answer>) {
  for agreement in lapsing.sorted_by(it => it.feet.from) key agreement.feet.from {
    <p class="alert warning">
      "The homeowner's agreement to {dollars(agreement.price())} would lapse."
    </p>
  }
}
