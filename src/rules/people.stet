// The rules for people.
part of state

fn guard_people(before: State, after: State, edit tx: saved_state.Tx) {
  spec starts_valid = before.is_valid() and not tx.skips_proof
  State { people, .. } = after
  is_crew = tx.role >= Role.crew.rank()

  only_self = people.all_changes(before.people, (id, _, _) => id == tx.user_id)
  kept_names = tx.keeps_rule("only the crew can add or rename someone else", only_self or is_crew)
  proved require kept_names

  emails_stay = people.all_changes(before.people, (_, was, now) => {
    was is none or now is none or was?.email == now?.email
  })

  tx.guard_rule("nobody takes over a pipe by changing their email address", emails_stay)
  proved require if starts_valid { emails_stay }

  // This one isn't proved. Without it, a person could be removed and added under another address.
  emails_match = people.all_changes(before.people, (id, was, now) => {
    was is not none or now?.email == tx.members.get(id)?.name.lower_ascii()
  })

  tx.guard_rule("a person is added with their account's email address", emails_match)
}
