import server/scenarios {
  Checkpoint, TestClient, checkpoint, kill, last_as_reply, set_peer, start, wait,
}
import ../share/feet { Foot }
import ./account { signed_in }
import ./entries { pay_bill, reverse_entry, waive_bill }
import ./findings { inspect }
import ./helpers/counties { anns_bill, anns_pipe }
import ./main { play }
import ./offers { agree_to, decline_offer, seen_offer }
import ./pipe { Details, crack_at, elm_st, sample_details }
import ./pipes { set_details }
import ./trench { book_day, close_job, finish_dig, open_trench, seen_job }

with scenarios

// Returns the first line of the mail that these steps send to Ann, or "" if they send none.
pub fn mail_from(link: Str = "/pipes/", steps: fn()) -> Text {
  wait(5s)
  since = checkpoint()
  steps()
  wait(5s)
  sent = since.outgoing_calls("MAIL ann@example.com")
  if sent.is_empty() { return "" }
  body = last_as_reply(sent).body
  expect sent.size == 1 and body.contains("https://app.example{link}")
  expect not body.contains("Lane") and not body.contains("Elm") and not body.contains("$")
  Text(body.lines()[0])
}

test "an inspection sends one mail, however much it finds" {
  play(() => {
    expect mail_from(() => _ = inspect(signed_in("admin"), "ann", [5, 36, 44]))
      == "The county has an inspection report for your sewer pipe."
  })
}

test "a homeowner is told of a lapse and of each step of the job" {
  play(() => {
    (crew, ann, id) = anns_pipe()
    expect mail_from(() => agree_to(ann, id)) == ""
    expect mail_from(() => book_day(crew, id, "2027-03-09")).ends_with("booked for 3/9/2027.")
    expect mail_from(() => crew.send(Server.findings.record(id, crack_at(46))))
      == "A new defect was found in your sewer pipe."
    expect mail_from(() => crew.send(Server.findings.record(id, crack_at(30))))
      == "Your sewer repair agreement has lapsed."
    expect mail_from(() => open_trench(crew, id)).ends_with("is open.")
    expect mail_from(() => finish_dig(crew, id)).ends_with("is finished.")
    expect mail_from(() => close_job(crew, id)).contains("has closed its job")
    expect mail_from(() => crew.send(Server.findings.record(id, crack_at(60))))
      .contains("has reopened")
  })
}

test "a booking that has been moved isn't mailed after the new one" {
  play(() => {
    (crew, _, id) = anns_pipe()
    wait(5s)
    since = checkpoint()
    set_peer("smtp", :down)
    book_day(crew, id, "2027-03-09")
    wait(1m)
    set_peer("smtp", :ok)
    book_day(crew, id, "2027-03-04")
    wait(15m)
    expect subjects(since) == ["The dig at your sewer pipe is booked for 3/4/2027"]
  })
}

test "each finished dig sends one mail, which says if there's a bill" {
  play(() => {
    (crew, ann, id) = anns_pipe([12, 36, 44, 70])
    for position in [0, 1] { agree_to(ann, id, position) }
    open_trench(crew, id)
    expect mail_from(() => finish_dig(crew, id, 2)) == "A dig at your sewer pipe is finished."
    for number in [1, 2] {
      expect mail_from(link: "/bills/{number}", () => finish_dig(crew, id, 2 - number))
        == "A dig at your sewer pipe is finished, and bill {number} has been issued for it."
    }
  })
}

test "each entry sends one mail to the bill's address, even after a sale, and a refusal none" {
  play(() => {
    (admin, _, id) = anns_bill()
    if each(false, true) { set_details(admin, id, elm_st("bo")) }
    wait(5s)
    since = checkpoint()
    expect mail_from(link: "/bills/1", () => pay_bill(admin, 200.50))
      == "A payment was recorded on your sewer repair bill 1."
    expect mail_from(link: "/bills/1", () => waive_bill(admin, 40))
      == "An amount was waived on your sewer repair bill 1."
    expect mail_from(link: "/bills/1", () => reverse_entry(admin, 0))
      == "An entry was reversed on your sewer repair bill 1."
    expect mail_from(() => { expect pay_bill(admin, 740) fails _ }) == ""
    expect since.outgoing_calls("MAIL").size == 3
  })
}

test "the mail about a new bill still goes to the seller if the pipe is sold while it waits" {
  play(() => {
    (crew, ann, id) = anns_pipe()
    agree_to(ann, id)
    open_trench(crew, id)
    wait(5s)
    since = checkpoint()
    set_peer("smtp", :down)
    finish_dig(crew, id)
    set_details(crew, id, sample_details("bo"))
    wait(1m)
    set_peer("smtp", :ok)
    wait(15m)
    expect subjects(since)
      == ["A dig at your sewer pipe is finished, and bill 1 has been issued for it"]
    expect not since.outgoing_calls("MAIL ann@example.com")[0].contains(id)
    expect since.outgoing_calls("MAIL bo@example.com").all(mail => not mail.contains("bill"))
  })
}

test "mail that has waited for days is given up on, and later mail still goes" {
  play(() => {
    (admin, _, _) = anns_bill()
    wait(5s)
    since = checkpoint()
    set_peer("smtp", :down)
    pay_bill(admin, 40)
    wait(24h * 5)
    set_peer("smtp", :ok)
    wait(24h * 2)
    expect subjects(since).is_empty()
    expect since.was_logged("notices has given up")

    pay_bill(signed_in("admin"), 100)
    wait(1h)
    expect subjects(since) == ["A payment was recorded on your sewer repair bill 1"]
  })
}

const agreement_ended = "Your sewer repair agreement has ended"

test "an earlier homeowner gets one mail for all their agreements, which gives nothing away" {
  play(() => {
    (crew, ann, id) = anns_pipe()
    crew.send(Server.findings.record(id, crack_at(5)))
    for position in [0, 1] { agree_to(ann, id, position) }
    wait(5s)
    since = checkpoint()
    set_details(crew, id, sample_details("bobby"))
    wait(5s)
    expect subjects(since) == [agreement_ended]
    expect since.outgoing_calls("MAIL bobby@example.com").size == 1
    mail = since.outgoing_calls("MAIL ann@example.com")[0]
    expect mail.contains("no longer has the pipe under this email address")
    for secret in ["Lane", "$", "https:", copy id, "bobby"] { expect not mail.contains(secret) }
  })
}

test "an earlier homeowner's mail outlasts an outage, a restart and the job's moving on" {
  play(() => {
    (crew, ann, id) = anns_pipe()
    agree_to(ann, id)
    wait(5s)
    since = checkpoint()
    set_peer("smtp", :down)
    book_day(crew, id, "2027-03-09")
    set_details(crew, id, sample_details("bo"))
    open_trench(crew, id)
    wait(1m)
    kill()
    start([])
    set_peer("smtp", :ok)
    wait(15m)
    expect subjects(since) == [agreement_ended]
  })
}

test "no mail says that an agreement has ended unless one has" {
  play(() => {
    (crew, ann, id) = anns_pipe()
    agree_to(ann, id)
    renamed = Details { ..sample_details("ann"), owner_name: "Ann Lee" }
    expect mail_from(() => set_details(crew, id, renamed)) == ""
    if each(true, false) {
      decline_offer(ann, id)
    } else {
      open_trench(crew, id)
      expect mail_from(() => { expect set_details(crew, id, sample_details("bo")) fails _ }) == ""
      finish_dig(crew, id)
    }

    expect mail_from(() => set_details(crew, id, sample_details("bo"))) == ""
  })
}

pub fn subjects(since: Checkpoint) -> List<Text> {
  since.outgoing_calls("MAIL ann@example.com").map(sent => sent.header("subject"))
}

type Day = Int where 3 <= it <= 9
type Step = book(Day) | open | close | reopen | lapse

// Each step says whether the relay is down for it, and for the minute that follows.
test "whenever the relay is down, the last news of the job is true and no lapse goes untold" (
  steps: [(Step, Bool); 6],
) {
  set_time_limit(5m)
  play(() => {
    (crew, ann, id) = anns_pipe([10])
    since = checkpoint()
    var latest_news: Text? = none, lapses = 0
    for (step, is_down) in steps {
      set_peer("smtp", if is_down { :down } else { :ok }, optional: true)
      news = take_step(crew, ann, id, step) catch refusal {
        expect refusal.kind is :invalid
        continue
      }

      if step is :lapse { lapses += 1 } else { latest_news = news }
      wait(1m)
    }

    set_peer("smtp", :ok, optional: true)
    wait(15m)
    told = subjects(since)
    expect told.count(subject => subject.contains("lapsed")) == lapses
    last = told.last_where(it => ["booked", "is open", "its job"].any(words => it.contains(words)))
    expect if latest_news is some(news) { last?.contains(news) == true } else { last is none }
  })
}

// Returns some words of the mail that this should send.
fn take_step(crew: TestClient, ann: TestClient, id: Str, step: Step) -> Text {
  match step {
    :book(day) => {
      book_day(crew, id, "2027-03-0{day}")
      "booked for 3/{day}/2027"
    }
    :open => {
      agree_to(ann, id)
      open_trench(crew, id)
      "is open"
    }
    :close => {
      close_job(crew, id)
      "has closed"
    }
    :reopen => {
      crew.send(Server.trench.reopen(id, seen_job(crew, id)))
      "has reopened"
    }
    :lapse => {
      agree_to(ann, id)
      crew.send(Server.findings.record(id, crack_at(Foot(seen_offer(ann, id).value.feet.to))))
      "lapsed"
    }
  }
}
