// Where an admin sets the county's gap, rate and minimum.
import editing { Draft }
import widgets/toasts
import ../../share/digs { Gap }
import ../../share/refusals
import ../../src/county
import ./example { ExamplePipe }
import ./layout { Field, Shell }
import ./terms_log { TermsLog }

view TermsScreen() at "/terms" in Shell {
  live terms = await Server.county.current_terms()
  live log = await Server.county.log()
  var draft = Draft.of(@terms)
  live gap = @draft.gap.value() else @terms.gap

  <title>"Gap and rate"</title>
  <hgroup>
    <h1>"Gap and rate"</h1><p>"These apply to every unfinished dig in the county."</p>
  </hgroup>
  <form
    class="card"
    edits={edit @draft}
    key={1}
    on.submit={
      await Server.county.set_terms(form)
      toasts.show("The gap, the rate and the minimum are saved.", kind: :success)
    }
  >
    <div class="columns">
      <Field
        label="Gap (ft)"
        hint="Defects that are closer together than this share a dig."
        inputmode="numeric"
        value={edit @draft.gap}
        required
      />
      <Field
        label="Rate ($ a private foot)"
        hint="Agreements that have been made keep their old rate."
        inputmode="decimal"
        value={edit @draft.rate}
        required
      />
      <Field
        label="Minimum charge ($ a dig)"
        hint="For a dig that has no county foot. Agreements keep their old minimum."
        inputmode="decimal"
        value={edit @draft.minimum}
        required
      />
    </div>
    if @gap != @terms.gap { <Impact gap={@gap}/> }
    <footer><button class="primary">"Save"</button></footer>
  </form>
  <h2>"An example pipe, with a gap of {@gap} ft"</h2>
  <ExamplePipe gap={@gap} whose="Homeowner's"/>
  <TermsLog lines={@log}/>
}

view Impact(gap: Gap) {
  live impact = Server.county.impact(gap)

  found = @impact else return
  (count, is_refused) = (found.lapsing, found.trenches_in_the_way > 0)

  <p
    class="alert"
    class.danger={is_refused}
    class.warning={count > 0 and not is_refused}
    role="status"
  >
    if is_refused {
      {refusals.gap_in_open_trenches(found.trenches_in_the_way)}
    } else if count == 0 {
      "No agreement would lapse at this gap."
    } else {
      "{count.with_noun("agreement", "agreements")} would lapse at this gap, and each homeowner would be asked again."
    }
  </p>
}
