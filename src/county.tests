import tasks
import test_tabs { css }
import server/scenarios { TestClient, becomes_true, kill, start, wait }
import ../share/terms { Minimum, Rate }
import ./account { joined, signed_in }
import ./findings { digs, inspect }
import ./helpers/counties { anns_pipe }
import ./main { play }
import ./offers { agree_to, decline_offer, first_choice, seen_offer }
import ./people { invited }
import ./pipe { crack_at }
import ./pipes
import ./trench { book_day, finish_dig, open_trench, seen_job }

with scenarios

// Saves the figures that are given, and leaves the others as they are.
pub fn change_terms(
  admin: TestClient,
  gap: Gap? = none,
  rate: Rate? = none,
  minimum: Minimum? = none,
) {
  was = admin.send(Server.county.current_terms())
  now = Terms { gap: gap else was.gap, rate: rate else was.rate, minimum: minimum else was.minimum }
  _ = admin.send(Server.county.set_terms(Edit.of(was, now)))
}

// An edit of a new county's terms, for a race. It also suits someone who can't read the terms,
// whom `change_terms` would stop before it tried to save.
pub fn first_edit(gap: Gap = 10, rate: Rate = 185, minimum: Minimum = 0) -> Edit<Terms> {
  Edit.of(Terms { gap: 10, rate: 185 }, Terms { gap, rate, minimum })
}

test "a new rate changes open offers, and not what's been agreed" with test_tabs {
  play(() => {
    (admin, ann, id) = anns_pipe()
    agree_to(ann, id)
    admin.send(Server.findings.record(id, crack_at(5)))
    at_old_rate = Server.offers.agree(id, seen_offer(ann, id))
    change_terms(admin, rate: 200.50)
    expect ann.send(at_old_rate) fails e and e.message.starts_with("This offer has changed")
    expect digs(ann, id).map(dig => dig.private?.price else 0) == [200.50, 740]
    expect ann.open_tab("/pipes/{id}").is_visible("Agree to $200.50 for 5–6 ft")
    open_trench(admin, id)
    finish_dig(admin, id, 1)
    expect digs(ann, id)[1].private?.price == 740
  })
}

test "an agreement can be withdrawn after a new rate, and agreeing again is at that rate" {
  play(() => {
    (admin, ann, id) = anns_pipe()
    agree_to(ann, id)
    change_terms(admin, rate: 200)
    decline_offer(ann, id)
    agree_to(ann, id)
    expect first_choice(ann, id) == :agreed and seen_offer(ann, id).value.price == 800
  })
}

test "only an admin sets the terms" {
  play(() => {
    (cruz, _) = invited("cruz", :crew)
    expect cruz.send(Server.county.set_terms(first_edit(gap: 5, rate: 1))) fails e
      and e.message == "Only an admin can set the gap, the rate and the minimum."
  })
}

test "an admin sees what a gap would lapse, and saving it regroups every pipe" with test_tabs {
  play(() => {
    (admin, ann, id) = anns_pipe()
    other_id = inspect(admin, "bo", [10, 18])
    admin.send(Server.findings.record(id, crack_at(5)))
    for position in [0, 1] { agree_to(ann, id, position) }

    tab = admin.open_tab("/terms")
    tab.type("Gap (ft)", "15")
    expect tab.is_visible("No agreement would lapse at this gap.")
      and tab.count(css(".trench")) == 2
    tab.type("Gap (ft)", "8")
    expect tab.has_text(css(".alert"), "1 agreement would lapse") and tab.count(css(".trench")) == 4
    tab.click("Save")
    expect tab.is_visible("The gap, the rate and the minimum are saved.")
    tab.close()

    kill()
    start([])
    expect digs(ann, id).map(dig => dig.feet.label()) == ["5–6 ft", "36–37 ft", "44–45 ft"]
    expect first_choice(ann, id) == :agreed and digs(ann, id)[1].lapses.size == 1
    expect digs(admin, other_id).size == 2
  })
}

test "each change of the terms gets a line, which lasts through a restart" with test_tabs {
  play(() => {
    (admin, _) = invited("al", :admin)
    tab = admin.open_tab("/terms")
    expect tab.is_visible("No changes have been logged.")
    for (gap, rate) in [("10", "1"), ("10", "185"), ("10", "185.00"), ("12", "200")] {
      tab.type("Gap (ft)", gap)
      tab.type("Rate ($ a private foot)", rate)
      tab.click("Save")
      wait(1m)
    }

    shown = tab.texts(css("tbody td"))
    expect shown.chunks(5).map(cells => cells.join(" | ")) == [
      "Mar 1, 2027, 9:03 AM | al@example.com | 10 ft to 12 ft | $185 to $200 | $0, unchanged",
      "Mar 1, 2027, 9:01 AM | al@example.com | 10 ft, unchanged | $1 to $185 | $0, unchanged",
      "Mar 1, 2027, 9:00 AM | al@example.com | 10 ft, unchanged | $185 to $1 | $0, unchanged",
    ]
    tab.close()

    kill()
    start([])
    expect signed_in("admin").open_tab("/terms").texts(css("tbody td")) == shown
  })
}

test "only an admin reads the log, and a save that's unchanged or refused adds nothing to it" {
  play(() => {
    (admin, (cruz, _), ann) = (signed_in("admin"), invited("cruz", :crew), joined("ann"))
    change_terms(admin, gap: 10, rate: 185)
    expect cruz.send(Server.county.set_terms(first_edit(rate: 1))) fails e and e.kind is :forbidden
    expect admin.send(Server.county.log()).is_empty()
    for person in [cruz, ann] {
      expect person.send(Server.county.log()) fails e and e.kind is :forbidden
    }
  })
}

test "of two admins who save at once, just the one who succeeds is logged" {
  play(() => {
    (names, rates) = (["admin", "al"], [Rate(1), Rate(200)])
    admins = [signed_in("admin"), invited("al", :admin).0]
    was = Terms { gap: 10, rate: 185 }
    saves = rates.map(rate => Server.county.set_terms(first_edit(rate: rate)))
    replies = simulate(only: [], () => tasks.map_index(2, i => admins[i].post_call(saves[i])))
    winner = replies.find_where(reply => reply.status() == 200) else panic("one is saved")
    lines = admins[0].send(Server.county.log())
    expect lines.map(line => (copy line.admin_email, line.was, line.now.rate))
      == [("{names[winner]}@example.com", was, rates[winner])]
    expect admins[0].send(Server.county.current_terms()) == lines[0].now
  })
}

test "a gap that would end an agreement in an open trench is refused, with its rate" {
  play(() => {
    (admin, ann, id) = anns_pipe()
    agree_to(ann, id)
    open_trench(admin, id)
    before = ann.send(Server.pipes.report(id))
    expect change_terms(admin, gap: 8, rate: 200) fails e
      and e.message.contains("in 1 open trench.")
    expect ann.send(Server.pipes.report(id)) == before
    expect admin.send(Server.county.log()).is_empty()

    change_terms(admin, gap: 9)
    expect first_choice(ann, id) == :agreed
    book_day(admin, id, "2027-03-09")
    change_terms(admin, gap: 8)
    expect first_choice(ann, id) is none and digs(ann, id)[0].lapses[0].price == 740
  })
}

test "an admin sees how many open trenches are in the way, before and after Save" with test_tabs {
  play(() => {
    (admin, ann, id) = anns_pipe()
    for foot in [5, 13] { admin.send(Server.findings.record(id, crack_at(foot))) }
    for position in [0, 1] { agree_to(ann, id, position) }
    open_trench(admin, id)

    // Bo's is in the way too. Cy's trench isn't open, and Di hasn't agreed.
    [bos, cys, dis] =
      ["bo", "cy", "di"].map(name => inspect(admin, name, [36, 44])) else panic("three")
    for (name, pipe_id) in [("bo", bos), ("cy", cys)] { agree_to(joined(name), pipe_id) }
    for pipe_id in [bos, dis] { open_trench(admin, pipe_id) }

    tab = admin.open_tab("/terms")
    tab.type("Gap (ft)", "8")
    refusal = "This gap can't be saved, since it would end an agreement in 2 open trenches. The crew have to finish the agreed digs or book another day first."
    expect tab.texts(css(".alert")) == [refusal]
    tab.click("Save")
    expect tab.has_text(css("[role=alert]"), refusal)
      and tab.is_visible("No changes have been logged.")

    for pipe_id in [id, bos] { book_day(admin, pipe_id, "2027-03-09") }
    expect becomes_true(15s, () => tab.has_text(css("form"), "4 agreements would lapse"))
    tab.click("Save")
    expect tab.is_visible("10 ft to 8 ft")
  })
}

test "a new gap that races the opening of a trench never lapses an agreement in it" {
  play(() => {
    (admin, ann, id) = anns_pipe()
    agree_to(ann, id)
    racing = [
      admin.new_call(Server.county.set_terms(first_edit(gap: 8))),
      invited("cruz", :crew).0.new_call(Server.trench.open(id, seen_job(admin, id))),
    ]
    simulate(only: [], () => _ = tasks.map_index(2, i => racing[i].send()))
    report = ann.send(Server.pipes.report(id))
    expect (report.terms.gap, report.job.stage, report.totals.agreed)
      == if report.terms.gap == 8 { (8, :inspected, 0) } else { (10, :open, 740) }
  })
}

test "the minimum is saved with the rate, on one line of the log" with test_tabs {
  play(() => {
    admin = signed_in("admin")
    change_terms(admin, minimum: 900)
    tab = admin.open_tab("/terms")
    tab.type("Rate ($ a private foot)", "200")
    tab.type("Minimum charge ($ a dig)", "1200.50")
    tab.click("Save")
    expect tab.texts(css("tbody td")).chunks(5).map(cells => cells[2..].join(" | ")) == [
      "10 ft, unchanged | $185 to $200 | $900 to $1,200.50",
      "10 ft, unchanged | $185, unchanged | $0 to $900",
    ]
    tab.close()

    kill()
    start([])
    expect admin.send(Server.county.current_terms())
      == Terms { gap: 10, rate: 200, minimum: 1_200.50 }
  })
}

test "a minimum that's out of range or isn't an admin's is refused, and isn't logged"
    with test_tabs {
  play(() => {
    (admin, (cruz, _), ann) = (signed_in("admin"), invited("cruz", :crew), joined("ann"))
    tab = admin.open_tab("/terms")
    for typed in ["-1", "10000.01", "900.005", ""] {
      tab.type("Minimum charge ($ a dig)", typed)
      tab.click("Save")
      expect tab.attribute("Minimum charge ($ a dig)", "aria-invalid") == "true"
    }

    raising = Server.county.set_terms(first_edit(minimum: 900))
    for person in [cruz, ann] { expect person.send(raising) fails e and e.kind is :forbidden }

    change_terms(admin, minimum: 0)
    expect admin.send(Server.county.current_terms()) == Terms { gap: 10, rate: 185 }
    expect admin.send(Server.county.log()).is_empty()
  })
}
