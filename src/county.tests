import tasks
import test_tabs { css }
import server/scenarios { TestClient, kill, start, wait }
import ../share/terms { Rate }
import ./account { joined, signed_in }
import ./findings { digs, inspect }
import ./main { play }
import ./offers { agree_to, anns_pipe, first_choice, seen_offer }
import ./people { invited }
import ./pipe { crack_at }
import ./trench { finish_dig, open_trench }

with scenarios

fn set(admin: TestClient, gap: Gap, rate: Rate) {
  change = Edit.of(Terms { gap: 10, rate: 185 }, Terms { gap, rate })
  _ = admin.send(Server.county.set_terms(change))
}

test "a new rate changes open offers, and not what's been agreed" with test_tabs {
  play(() => {
    (admin, ann, id) = anns_pipe()
    agree_to(ann, id)
    admin.send(Server.findings.record(id, crack_at(5)))
    at_old_rate = Server.offers.agree(id, seen_offer(ann, id))
    set(admin, 10, 200.50)
    expect ann.send(at_old_rate) fails e and e.message.starts_with("This offer has changed")
    expect digs(ann, id).map(dig => dig.private?.price else 0) == [200.50, 740]
    expect ann.open_tab("/pipes/{id}").is_visible("Agree to $200.50 for 5–6 ft")
    open_trench(admin, id)
    finish_dig(admin, id, 1)
    expect digs(ann, id)[1].private?.price == 740
  })
}

test "an agreement can be withdrawn after a new rate, and agreeing again is at that rate" {
  play(() => {
    (admin, ann, id) = anns_pipe()
    agree_to(ann, id)
    set(admin, 10, 200)
    ann.send(Server.offers.decline(id, seen_offer(ann, id)))
    agree_to(ann, id)
    expect first_choice(ann, id) == :agreed and seen_offer(ann, id).value.price == 800
  })
}

test "only an admin sets the terms" {
  play(() => {
    (cruz, _) = invited("cruz", :crew)
    expect set(cruz, 5, 1) fails e and e.message == "Only an admin can set the gap and the rate."
  })
}

test "an admin sees what a gap would lapse, and saving it regroups every pipe" with test_tabs {
  play(() => {
    (admin, ann, id) = anns_pipe()
    other_id = inspect(admin, "bo", [10, 18])
    admin.send(Server.findings.record(id, crack_at(5)))
    for position in [0, 1] { agree_to(ann, id, position) }

    tab = admin.open_tab("/terms")
    tab.type("Gap (ft)", "15")
    expect tab.is_visible("No agreement would lapse at this gap.")
      and tab.count(css(".trench")) == 2
    tab.type("Gap (ft)", "8")
    expect tab.has_text(css(".alert"), "1 agreement would lapse") and tab.count(css(".trench")) == 4
    tab.click("Save")
    expect tab.is_visible("The gap and the rate are saved.")
    tab.close()

    kill()
    start([])
    expect digs(ann, id).map(dig => dig.feet.label()) == ["5–6 ft", "36–37 ft", "44–45 ft"]
    expect first_choice(ann, id) == :agreed and digs(ann, id)[1].lapses.size == 1
    expect digs(admin, other_id).size == 2
  })
}

test "each change of the terms gets a line, which lasts through a restart" with test_tabs {
  play(() => {
    (admin, _) = invited("al", :admin)
    tab = admin.open_tab("/terms")
    expect tab.is_visible("No changes have been logged.")
    for (gap, rate) in [("10", "1"), ("10", "185"), ("10", "185.00"), ("12", "200")] {
      tab.type("Gap (ft)", gap)
      tab.type("Rate ($ a private foot)", rate)
      tab.click("Save")
      wait(1m)
    }

    shown = tab.texts(css("tbody td"))
    expect shown.chunks(4).map(cells => cells.join(" | ")) == [
      "Mar 1, 2027, 9:03 AM | al@example.com | 10 ft to 12 ft | $185 to $200",
      "Mar 1, 2027, 9:01 AM | al@example.com | 10 ft, unchanged | $1 to $185",
      "Mar 1, 2027, 9:00 AM | al@example.com | 10 ft, unchanged | $185 to $1",
    ]
    tab.close()

    kill()
    start([])
    expect signed_in("admin").open_tab("/terms").texts(css("tbody td")) == shown
  })
}

test "only an admin reads the log, and a save that's unchanged or refused adds nothing to it" {
  play(() => {
    (admin, (cruz, _), ann) = (signed_in("admin"), invited("cruz", :crew), joined("ann"))
    set(admin, 10, 185)
    expect set(cruz, 10, 1) fails e and e.kind is :forbidden
    expect admin.send(Server.county.log()).is_empty()
    for person in [cruz, ann] {
      expect person.send(Server.county.log()) fails e and e.kind is :forbidden
    }
  })
}

test "of two admins who save at once, just the one who succeeds is logged" {
  play(() => {
    (names, rates) = (["admin", "al"], [Rate(1), Rate(200)])
    admins = [signed_in("admin"), invited("al", :admin).0]
    was = Terms { gap: 10, rate: 185 }
    saves = rates.map(rate => Server.county.set_terms(Edit.of(was, Terms { gap: 10, rate })))
    replies = simulate(only: [], () => tasks.map_index(2, i => admins[i].post_call(saves[i])))
    winner = replies.find_where(reply => reply.status() == 200) else panic("one is saved")
    lines = admins[0].send(Server.county.log())
    expect lines.map(line => (copy line.admin_email, line.was, line.now.rate))
      == [("{names[winner]}@example.com", was, rates[winner])]
    expect admins[0].send(Server.county.current_terms()) == lines[0].now
  })
}
