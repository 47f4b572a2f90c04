// One dig, with its defects and who pays for which feet.
import locale
import ../../share/defects { Defect, Severity }
import ../../share/refusals
import ../../share/terms { is_minimum_charge }
import ../../src/report { Dig, Report }
import ./finish_button { FinishButton }
import ./offer_buttons { OfferButtons }
import ./remove_button { RemoveButton }
import ./words { dollars, whose }

// `bill` is the number of the dig's bill, if it has one that the reader may see.
// `overdue_bill` is the reader's own, on any pipe.
pub view DigCard(report: Report, dig: Dig, number: Int, bill: Int?, overdue_bill: Int?) {
  <article class="card dig" id="dig-{dig.id}">
    <header class="row">
      <span class="dig-number">"{number}"</span>
      <h3>"Dig at {dig.feet.label()}"</h3>
      (words, tone) = standing(dig, report.is_mine)
      <span class="badge end {tone}">{words}</span>
    </header>
    <ul class="list">
      for defect in dig.defects {
        <DefectRow report={report} defect={defect} is_repaired={dig.finished_at is not none}/>
      }
    </ul>
    <Shares dig={dig} whose={whose(report)}/>
    if bill is some(bill_number) {
      <p><a href="/bills/{bill_number}">"See bill {bill_number}"</a></p>
    }
    if dig.private is some(offer) and dig.finished_at is none {
      if offer.repaired_before > 0 { <p class="alert">{dug_again(offer.repaired_before)}</p> }
      for i, lapse in dig.lapses key i {
        <p class="alert warning">
          "The agreement to pay {dollars(lapse.price)} for {lapse.feet.label()} has lapsed, because the dig changed. The price is now {dollars(offer.price)}."
        </p>
      }
      if report.is_mine and offer.choice is none | some(:declined) and overdue_bill is some(late) {
        <p class="alert danger">
          <span>
            "{refusals.overdue_bill(late)} " <a href="/bills/{late}">"See the overdue bill"</a>
          </span>
        </p>
      }
      if report.is_mine { <OfferButtons pipe_id={report.id} offer={offer}/> }
    }
    if not report.is_mine and report.job.stage is :open and dig.to_dig is some(feet) {
      <FinishButton pipe_id={report.id} dig={dig} feet={feet}/>
    }
  </article>
}

view Shares(dig: Dig, whose: Str) {
  <dl class="shares">
    if dig.private is some(offer) {
      is_minimum = is_minimum_charge(offer.price, offer.feet, offer.rate)
      label = if is_minimum { "Minimum charge " } else { "" }
      <div class="private">
        <dt>"{whose}, {offer.feet.label()}"</dt>
        if offer.choice == :closed {
          <dd>"Not repaired, and no charge"</dd>
        } else if dig.charged_to is some(email) {
          <dd>"{label}{dollars(offer.price)}, charged to an earlier homeowner, {email}"</dd>
        } else if dig.is_inherited {
          <dd>"{label}{dollars(offer.price)}, charged to an earlier homeowner"</dd>
        } else if is_minimum {
          <dd>"{offer.feet.length()} ft · {label}" <b>{dollars(offer.price)}</b></dd>
        } else {
          <dd>
            "{offer.feet.length()} ft × {dollars(offer.rate)} = " <b>{dollars(offer.price)}</b>
          </dd>
        }
      </div>
    }
    if dig.county is some(feet) {
      <div class="county">
        <dt>"County's, {feet.label()}"</dt>
        <dd>"{feet.length()} ft, paid by the county"</dd>
      </div>
    }
  </dl>
}

fn dug_again(count: Int) -> Text {
  verb = if count == 1 { "was" } else { "were" }
  "This dig crosses a finished one, so {count} of its private feet {verb} repaired before. It's still priced for all its private feet."
}

// The words and the tone of a dig's badge.
fn standing(dig: Dig, is_mine: Bool) -> (Text, Literal) {
  if dig.finished_at is some(at) { return ("Finished {locale.moment_date(at)}", "success") }
  offer = dig.private else return ("County repair", "primary")
  match offer.choice {
    some(:agreed) => ("Agreed", "success")
    some(:declined) => ("Declined", "")
    some(:closed) => ("Offer closed", "")
    none if not dig.lapses.is_empty() => ("Agreement lapsed", "danger")
    none if is_mine => ("Needs your answer", "warning")
    none => ("No answer yet", "warning")
  }
}

table tone_of(severity: Severity) -> Literal {
  :minor    => ""
  :moderate => "warning"
  :severe   => "danger"
}

view DefectRow(report: Report, defect: Defect, is_repaired: Bool) {
  live finding = defect.finding

  <li>
    <div>
      <strong>{@finding.label()}</strong>
      if report.is_mine and not is_repaired { <small>{@finding.kind.meaning}</small> }
      if not @finding.note.is_blank() { <small>"Crew's note: {@finding.note}"</small> }
    </div>
    if is_repaired {
      <span class="status success">"Repaired"</span>
    } else {
      <span class="status {tone_of(@finding.severity)}">{@finding.severity.label}</span>
    }
    if not report.is_mine and not is_repaired { <RemoveButton report={report} defect={defect}/> }
  </li>
}
