// See large_county.sh.
import assert from "node:assert/strict";
import { admin, newClient, timed, withServer } from "./server.mjs";

const call = newClient();

await withServer(async () => {
  await call("account/sign_in", admin);

  const largest = await inspect(0, 1000, Array.from({ length: 200 }, (_, i) => 5 * i + 4));
  for (let first = 1; first <= 2000; first += 10) {
    await Promise.all(Array.from({ length: 10 }, (_, i) => inspect(first + i, 80, [36, 44])));
  }
  assert.equal((await overview()).feet_to_dig, 500 + 2000 * 5);

  const impact = await timed("a gap's impact", () => call("county/impact", { gap: 5 }));
  assert.deepEqual(impact, { lapsing: 0, trenches_in_the_way: 0 });
  const change = { was: { gap: 10, rate: 185 }, now: { gap: 5, rate: 10000 } };
  await timed("a new gap", () => call("county/set_terms", { change }));
  assert.equal((await overview()).feet_to_dig, 100 + 2000);
  const report = await timed("the largest report", () => call("pipes/report", { id: largest }));
  assert.equal(report.digs.length, 200);
  assert.equal(Number(report.totals.undecided), 100 * 10000);

  for (let rate = 10000; rate > 9900; rate--) {
    await call("county/set_terms", { change: { was: { gap: 5, rate }, now: { gap: 5, rate: rate - 1 } } });
  }
  const log = await timed("the log", () => call("county/log", {}));
  assert.deepEqual([log.length, Number(log[0].now.rate), log[100].was.gap], [101, 9900, 10]);
});

// Adds a pipe whose county line is halfway along it, and returns its id.
async function inspect(house, length, cracks) {
  const owner = { owner_name: "Ann", owner_email: `ann${house}@example.com` };
  const details = { address: `${house} Elm St`, ...owner, length, county_line: length / 2 };
  const id = await call("pipes/add", { details });
  for (const at of cracks) {
    const finding = { at, kind: "crack", severity: "minor", note: "x".repeat(300) };
    await call("findings/record", { id, finding });
  }
  return id;
}

function overview() {
  return timed("the crew's table", () => call("board/overview", { query: { sort: "address" } }));
}
