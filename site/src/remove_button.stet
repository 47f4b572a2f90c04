// The crew's button for removing a defect, which first says what that would lapse.
import icons { Icon }
import widgets/dialog
import ../../share/defects { Defect }
import ../../src/findings
import ../../src/report { Report }
import ./lapse_warnings { LapseWarnings }

pub view RemoveButton(report: Report, defect: Defect) {
  var is_asking = false

  fn answer(is_sure: Bool) {
    @is_asking = false
    if is_sure { await Server.findings.remove(report.id, defect.number) }
  }

  <button
    class="ghost icon small"
    aria-label="Remove {defect.finding.label()}"
    on.click={@is_asking = true}
  >
    <Icon name={icons.trash}/>
  </button>
  if @is_asking {
    <RemovalQuestion report={report} defect={defect} on.answer={await answer(value)}/>
  }
}

// The words of `dialog.confirm` are fixed once it's open, and the homeowner may agree meanwhile.
view RemovalQuestion(report: Report, defect: Defect, on.answer: Bool) {
  live title = "Remove “{defect.finding.label()}”?"

  <dialog.AlertDialog
    class="confirm"
    aria-label={@title}
    aria-describedby="removal"
    on.close={on.answer(false)}
  >
    <h2>{@title}</h2>
    <div class="stack" id="removal" aria-live="polite">
      <p class="muted">
        "This is for a defect that was recorded by mistake. The digs will be redrawn."
      </p>
      <LapseWarnings lapsing={report.forecast.if_removed(defect.number)}/>
    </div>
    <footer>
      <button type="button" autofocus on.click={on.answer(false)}>"Cancel"</button>
      <button type="button" class="danger" on.click={on.answer(true)}>"Remove defect"</button>
    </footer>
  </dialog.AlertDialog>
}
