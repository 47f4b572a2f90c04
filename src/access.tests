import calls { Edit, Seen }
import time
import server/access_test { Customer }
import server/scenarios { Reply, TestClient, anonymous }
import server/two_worlds
import ./account { joined, signed_in }
import ./bill_lists
import ./bills { read_bill }
import ./entries { pay_bill, reverse_entry, seen_bill, waive_bill }
import ./findings { inspect }
import ./helpers/counties { anns_bill }
import ./main { play }
import ./offers { agree_to, decline_offer }
import ./people { invited }
import ./pipe { Details, crack_at, elm_st, sample_details }
import ./pipes { set_details }
import ./report { Job }
import ./trench { close_job, finish_dig, open_trench, seen_job }

// This fails if a user can see or change what's another's, or use what's only for the crew. It
// finds each export by itself. Joining and resetting a password are for everyone.
test "each route keeps users apart" with scenarios {
  set_time_limit(5m)
  access_test.run(play, set_up_users, [
    :shared("/_calls/account/join"),
    :shared("/_calls/reset/*"),
  ])
}

// The test above lets a `:shared` route send anything. This one plays a scene twice, changing only
// a secret, and fails if any route then sends an outsider something different. The three that
// follow do the same for other secrets.
test "only the crew can tell what someone's email address is" with scenarios {
  set_time_limit(5m)
  two_worlds.run(play, worlds => {
    (admin, (bo, _)) = (signed_in("admin"), invited("bo"))
    _ = worlds.secretly_either(
      owner: admin,
      outsiders: [bo, anonymous()],
      () => admin.post_call(Server.people.invite("Ann", "ann@example.com", :homeowner)),
      () => admin.post_call(Server.people.invite("Ann", "amy@example.com", :homeowner)),
    )

    // The test can't make up a job by itself.
    job = Seen.of(Job { stage: :inspected, moves: 0, unfinished: [], to_dig: [] })
    day = time.Date.parse("2027-03-09") else panic("that's a date")
    for call in [
      Server.trench.book("1", job, day), Server.trench.open("1", job),
      Server.trench.close("1", job), Server.trench.reopen("1", job),
    ] {
      expect bo.send(call) fails e and e.kind is :not_found
    }
  })
}

test "a neighbor can't tell that Ann's pipe has been inspected" with scenarios {
  set_time_limit(5m)
  two_worlds.run(play, worlds => {
    (crew, bo) = (signed_in("admin"), joined("bo"))
    id = inspect(crew, "bo", [20])
    _ = worlds.secretly(owner: crew, outsiders: [bo, anonymous()], () => {
      crew.post_call(Server.findings.record(inspect(crew, "ann", [36]), crack_at(44)))
    })

    agree_to(bo, id)
    decline_offer(bo, id)
    expect finish_dig(bo, id) fails e and e.kind is :forbidden
  })
}

test "a homeowner can't tell who had their pipe before" with scenarios {
  set_time_limit(5m)
  two_worlds.run(play, worlds => {
    (crew, bo, ann, amy) = (signed_in("admin"), joined("bo"), joined("ann"), joined("amy"))
    id = inspect(crew, "bo", [12, 36, 44])
    _ = worlds.secretly_either(
      owner: crew,
      outsiders: [copy bo],
      () => charge_and_give_to_bo(crew, ann, "ann", id),
      () => charge_and_give_to_bo(crew, amy, "amy", id),
    )

    decline_offer(bo, id)
    agree_to(bo, id)
    expect finish_dig(bo, id) fails e and e.kind is :forbidden
  })
}

test "a buyer on the crew can't tell whether the seller has paid" with scenarios {
  set_time_limit(5m)
  two_worlds.run(play, worlds => {
    ((admin, _, id), (bo, _)) = (anns_bill(), invited("bo", :crew))
    set_details(admin, id, elm_st("bo"))
    seen = seen_bill(admin)
    _ = worlds.secretly(owner: admin, outsiders: [copy bo], () => {
      admin.post_call(Server.entries.pay(1, seen, 740, "check 1041"))
    })

    expect bo.send(Server.entries.pay(1, seen, 740, "cash")) fails e and e.kind is :not_found
  })
}

// The crew change only the email address, and leave the earlier name.
fn charge_and_give_to_bo(crew: TestClient, earlier: TestClient, name: Str, id: Str) -> Reply {
  theirs = Details { ..sample_details(name), address: "12 bo Lane" }
  bos = Details { ..theirs, owner_email: sample_details("bo").owner_email }
  set_details(crew, id, theirs)
  agree_to(earlier, id, 1)
  open_trench(crew, id)
  finish_dig(crew, id, 1)
  crew.post_call(Server.pipes.update(id, Edit.of(theirs, bos)))
}

// What the crew may use comes after `except`, so a route that's added later is refused too.
const only_for_admins = """
  /_calls/county/* /_calls/entries/* /_calls/people/* except /_calls/entries/pay
  /_calls/people/list /_calls/people/invite /_calls/people/withdraw /_calls/people/set_disabled
  """

// This is called for each of two homeowners, on one server. If the test can't make an export work,
// it prints a line to add here.
fn set_up_users(name: Str) -> Customer {
  (user, signed_out, admin) = (joined(name), joined("old-{name}"), signed_in("admin"))
  expect signed_out.post("/_calls/sign_out", "").status() == 204
  ((clerk, _), (leaver, leaver_id)) =
    (invited("clerk-{name}", :crew), invited("left-{name}", :crew))
  do_a_job(clerk, user, inspect(clerk, name, [12, 36, 44, 70]))
  clerk.send(
    Server.pipes.remove(inspect(clerk, "typo-{name}", []), Seen.of(sample_details("typo-{name}")))
  )
  keep_a_bill(clerk, admin, user)
  Customer {
    people: [user],
    staff: [copy admin, copy clerk],  // They may see every user's data.
    staff_only: [
      "/_calls/people/*", "/_calls/pipes/add", "/_calls/pipes/details_to_edit",
      "/_calls/pipes/update", "/_calls/pipes/remove", "/_calls/county/*", "/_calls/findings/*",
      "/_calls/trench/*", "/_calls/entries/*", "/_calls/bill_lists/overview",
    ],
    refused: [(signed_out, "/_calls/account/me"), (clerk, only_for_admins)],
    leavers: [(leaver, admin.new_call(Server.people.set_disabled(leaver_id, true)))],
  }
}

// The test can't find these calls by itself, since each depends on the one before.
fn do_a_job(crew: TestClient, owner: TestClient, id: Str) {
  agree_to(owner, id, 1)
  open_trench(crew, id)
  for position in [1, 2] { finish_dig(crew, id, position) }
  close_job(crew, id)
  crew.send(Server.trench.reopen(id, seen_job(crew, id)))
}

fn keep_a_bill(crew: TestClient, admin: TestClient, owner: TestClient) {
  number = owner.send(Server.bill_lists.mine()).rows[0].number
  pay_bill(crew, 100, number)
  waive_bill(admin, 40, number)
  reverse_entry(admin, 0, number)
  expect read_bill(owner, number).balance == 700
}
