// One dig, with its defects and who pays for which feet.
import icons { Icon }
import widgets/dialog
import ../../share/defects { Defect, Severity }
import ../../src/findings
import ../../src/report { Dig, Report }
import ./words { dollars, whose }

pub view DigCard(report: Report, dig: Dig, number: Int) {
  <article class="card dig" id="dig-{dig.id}">
    <header class="row">
      <span class="dig-number">"{number}"</span>
      <h3>"Dig at {dig.feet.label()}"</h3>
    </header>
    <ul class="list">
      for defect in dig.defects { <DefectRow report={report} defect={defect}/> }
    </ul>
    <dl class="shares">
      if dig.private is some(offer) {
        <div class="private">
          <dt>"{whose(report)}, {offer.feet.label()}"</dt>
          <dd>
            "{offer.feet.length()} ft × {dollars(offer.rate)} = " <b>{dollars(offer.price)}</b>
          </dd>
        </div>
      }
      if dig.county is some(feet) {
        <div class="county">
          <dt>"County's, {feet.label()}"</dt>
          <dd>"{feet.length()} ft, paid by the county"</dd>
        </div>
      }
    </dl>
  </article>
}

table tone(severity: Severity) -> Literal {
  :minor    => ""
  :moderate => "warning"
  :severe   => "danger"
}

view DefectRow(report: Report, defect: Defect) {
  live finding = defect.finding

  fn remove() {
    is_sure = await dialog.confirm(
      "Remove “{@finding.label()}”?",
      detail: "This is for a defect that was recorded by mistake. The digs will be redrawn.",
      accept: "Remove defect",
      is_destructive: true,
    )
    if is_sure { await Server.findings.remove(report.id, defect.number) }
  }

  <li>
    <div>
      <strong>{@finding.label()}</strong>
      if report.is_mine { <small>{@finding.kind.meaning}</small> }
      if not @finding.note.is_blank() { <small>"Crew's note: {@finding.note}"</small> }
    </div>
    <span class="status {tone(@finding.severity)}">{@finding.severity.label}</span>
    if not report.is_mine {
      <button
        class="ghost icon small"
        aria-label="Remove {@finding.label()}"
        on.click={await remove()}
      >
        <Icon name={icons.trash}/>
      </button>
    }
  </li>
}
