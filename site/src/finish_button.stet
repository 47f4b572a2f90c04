// The crew's button for marking a dig finished, which says just what that records.
import calls
import widgets/dialog
import ../../share/feet { Stretch }
import ../../src/report { Dig }
import ../../src/trench
import ./words { dollars }

pub view FinishButton(pipe_id: Text, dig: Dig, feet: Stretch) {
  live decision = calls.deciding_on(dig)

  fn finish() {
    is_sure = await dialog.confirm(
      "Mark {feet.label()} finished?",
      detail: "{consequence(dig)} This can't be undone.",
      accept: "Yes, it's finished",
    )
    if is_sure { await Server.trench.finish(pipe_id, @decision.seen) }
  }

  <footer class="row no-print">
    if feet != dig.feet {
      <span class="muted">"With no agreement, dig only the county's feet."</span>
    }
    <button class="primary" on.click={await finish()}>"Mark {feet.label()} finished"</button>
  </footer>
}

fn consequence(dig: Dig) -> Text {
  offer = dig.private else return "The county pays for all of it."
  if offer.choice == :agreed { return "The homeowner will owe {dollars(offer.price)}." }
  "The private feet stay unrepaired, and the homeowner's offer closes."
}
