// What a homeowner can do about the private feet of one dig.
import calls
import widgets/dialog
import ../../share/terms { is_minimum_charge }
import ../../src/offers
import ../../src/report { Offer }
import ./words { dollars }

pub view OfferButtons(pipe_id: Text, offer: Offer) {
  live decision = calls.deciding_on(offer)
  live feet = offer.feet.label()
  live price = dollars(offer.price)

  fn agree() {
    way_out = if offer.is_final {
      "The trench is open, so you won't be able to withdraw."
    } else {
      "You can withdraw until the trench opens."
    }

    more_feet = if is_minimum_charge(offer.price, offer.feet, offer.rate) {
      ", and any feet that a new finding adds at the same price"
    } else {
      ""
    }

    is_sure = await dialog.confirm(
      "Agree to pay {@price}?",
      detail: "The county will repair your pipe at {@feet}{more_feet}. {way_out}",
      accept: "Yes, I agree",
    )
    if is_sure { await Server.offers.agree(pipe_id, @decision.seen) }
  }

  fn decline() { await Server.offers.decline(pipe_id, @decision.seen) }

  fn withdraw() {
    is_sure = await dialog.confirm(
      "Withdraw your agreement?",
      detail: "The county won't repair your pipe at {@feet}, and you won't be charged for it.",
      accept: "Yes, withdraw",
    )
    if is_sure { await decline() }
  }

  if offer.choice == :closed or (offer.choice == :agreed and offer.is_final) { return }
  <footer class="row no-print">
    if offer.choice == :agreed {
      <button aria-label="Withdraw for {@feet}" on.click={await withdraw()}>"Withdraw"</button>
    } else {
      <button class="primary" aria-label="Agree to {@price} for {@feet}" on.click={await agree()}>
        "Agree to {@price}"
      </button>
    }
    if offer.choice is none {
      <button aria-label="No thanks for {@feet}" on.click={await decline()}>"No thanks"</button>
    }
  </footer>
}
