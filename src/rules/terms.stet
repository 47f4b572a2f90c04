// The rules for the gap, the rate, the minimum and their log.
part of state

fn guard_terms(before: State, after: State, edit tx: saved_state.Tx) {
  State { gap, rate, minimum, terms_log, .. } = after
  is_admin = tx.role >= Role.admin.rank()

  has_same_terms = gap == before.gap and rate == before.rate and minimum == before.minimum
  kept_terms = tx.keeps_rule("only an admin sets the terms", has_same_terms or is_admin)
  proved require kept_terms

  log_is_intact = terms_log.all_old_rows(before.terms_log, _ => false)
  kept_log = tx.keeps_rule("the log of the terms is only ever added to", log_is_intact)
  proved require kept_log

  is_logged = logs_just_the_change(before, after, tx)
  kept_logging = tx.keeps_rule("each change of the terms gets one true line", is_logged)
  proved require kept_logging
}

fn logs_just_the_change(before: State, after: State, tx: saved_state.Tx) -> Bool {
  lines = before.terms_log.size()
  if after.terms() == before.terms() { return after.terms_log.size() == lines }
  admin = before.people.get(tx.user_id) else return false
  owed = TermsChange {
    at: tx.now,
    admin_email: admin.email,
    was: before.terms(),
    now: after.terms(),
  }

  after.terms_log.size() == lines + 1 and after.terms_log.get(lines) == owed
}
