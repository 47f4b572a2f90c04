// The counties that scenes start from. A helper that makes one call is in the tests of that call's
// file, as `agree_to` is in offers.tests.
import server/scenarios { TestClient }
import ../../share/feet { Foot }
import ../../share/terms { Minimum }
import ../account { joined, signed_in }
import ../county { change_terms }
import ../findings { inspect }
import ../offers { agree_to }
import ../pipe { Details, crack_at, elm_st }
import ../pipes { set_details }
import ../trench { finish_dig, open_trench }
import ./clock { at, jump_to }

// Returns the admin, Ann, and her pipe's id. With the usual cracks, its one dig is at 36–45 ft, and
// her part costs $740.
pub fn anns_pipe(
  cracks: List<Foot> = [36, 44],
  minimum: Minimum = 0,
) -> (TestClient, TestClient, Text) {
  (admin, ann) = (signed_in("admin"), joined("ann"))
  if minimum > 0 { change_terms(admin, minimum: minimum) }
  id = inspect(admin, "ann", cracks)
  (admin, ann, id)
}

// Returns the admin, Ann, and her pipe's id, just after bill 1 was issued for $740 on June 1 at
// 9:00.
pub fn anns_bill() -> (TestClient, TestClient, Text) {
  jump_to(at("06-01T08:00"))
  (admin, ann, id) = anns_pipe()
  set_details(admin, id, elm_st("ann"))
  agree_to(ann, id)
  open_trench(admin, id)
  jump_to(at("06-01T09:00"))
  finish_dig(admin, id)
  (admin, ann, id)
}

// Ann has bill 1, and a second pipe, whose id this returns. She has agreed to its dig at 30 ft, and
// hasn't answered for the one at 12 ft.
pub fn anns_second_pipe() -> Text {
  (admin, ann, _) = anns_bill()
  id = inspect(admin, "ann", [12, 30])
  agree_to(ann, id, 1)
  id
}

// Repairs a new pipe's private feet from the first crack through the last, which issues a bill.
pub fn bill_for(crew: TestClient, owner: TestClient, details: Details, cracks: [Foot]) {
  id = crew.send(Server.pipes.add(details))
  for foot in cracks { crew.send(Server.findings.record(id, crack_at(foot))) }
  agree_to(owner, id)
  open_trench(crew, id)
  finish_dig(crew, id)
}
