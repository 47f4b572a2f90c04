// See large_county.sh.
import assert from "node:assert/strict";
import { admin, newClient, timed, until, withServer } from "./server.mjs";

const call = newClient();

await withServer(async (printed) => {
  await call("account/sign_in", admin);

  const largest = await inspect(0, 1000, Array.from({ length: 200 }, (_, i) => 5 * i + 4));
  for (let first = 1; first <= 2000; first += 10) {
    await Promise.all(Array.from({ length: 10 }, (_, i) => inspect(first + i, 80, [36, 44])));
  }
  assert.equal((await overview()).feet_to_dig, 500 + 2000 * 5);

  const impact = await timed("a gap's impact", () => call("county/impact", { gap: 5 }));
  assert.deepEqual(impact, { lapsing: 0, trenches_in_the_way: 0 });
  const change = { was: { gap: 10, rate: 185 }, now: { gap: 5, rate: 10000 } };
  await timed("a new gap", () => call("county/set_terms", { change }));
  assert.equal((await overview()).feet_to_dig, 100 + 2000);
  const report = await timed("the largest report", () => call("pipes/report", { id: largest }));
  assert.equal(report.digs.length, 200);
  assert.equal(Number(report.totals.undecided), 100 * 10000);

  for (let rate = 10000; rate > 9900; rate--) {
    await call("county/set_terms", { change: { was: { gap: 5, rate }, now: { gap: 5, rate: rate - 1 } } });
  }
  const log = await timed("the log", () => call("county/log", {}));
  assert.deepEqual([log.length, Number(log[0].now.rate), log[100].was.gap], [101, 9900, 10]);

  // The page wouldn't send these, but a caller can.
  const was = { gap: 5, rate: 9900, minimum: 0 };
  for (const minimum of [-1, 10000.01, 900.005]) {
    await assert.rejects(call("county/set_terms", { change: { was, now: { ...was, minimum } } }), /got 4\d\d/);
  }
  const highest = { was, now: { gap: 4, rate: 1, minimum: 10000 } };
  await timed("a new minimum", () => call("county/set_terms", { change: highest }));
  assert.equal((await call("county/log", {})).length, 102);
  assert.equal((await call("pipes/report", { id: largest })).totals.undecided, 100 * 10000);

  // Ann agrees to the most digs that leave room for one more finding, all at the minimum.
  const ann = newClient();
  await call("people/invite", { name: "Ann", email: "ann2001@example.com", role: "homeowner" });
  const [, code] = await until("her invitation", () => printed().match(/\/reset#([\w.-]+)/));
  await ann("reset/set_password", { code, password: admin.password });
  await ann("account/sign_in", { email: "ann2001@example.com", password: admin.password });
  const id = await inspect(2001, 1000, Array.from({ length: 199 }, (_, i) => 5 * i), 1000);
  await timed("199 agreements", async () => {
    for (const dig of (await ann("pipes/report", { id })).digs) await ann("offers/agree", { id, seen: dig.private });
  });
  const finding = { at: 991, kind: "crack", severity: "minor" };
  await timed("a finding that extends one", () => call("findings/record", { id, finding }));
  const { totals } = await ann("pipes/report", { id });
  assert.deepEqual([totals.private_feet, totals.agreed, totals.undecided], [200, 199 * 10000, 0]);

  // The crew end them all, and still can't remove the pipe.
  const { details, forecast } = await call("pipes/report", { id });
  assert.deepEqual([forecast.spots.length, forecast.answers.length], [200, 199]);
  await timed("a removal that lapses one", () => call("findings/remove", { id, number: 1 }));
  const moved = { ...details, county_line: 0 };
  await timed("a line that lapses the rest", () => call("pipes/update", { id, change: { was: details, now: moved } }));
  for (let number = 2; number <= 200; number++) await call("findings/remove", { id, number });
  await assert.rejects(call("pipes/remove", { id, seen: moved }), /has agreed to a repair/);
  const { lines } = await timed("its history", () => ann("history/latest", { id, count: 100000 }));
  assert.equal(lines.length, 1 + 200 + 199 + 1 + 200 + 1 + 199);
});

// Adds a pipe whose county line is halfway along it unless one is given, and returns its id.
async function inspect(house, length, cracks, county_line = length / 2) {
  const owner = { owner_name: "Ann", owner_email: `ann${house}@example.com` };
  const details = { address: `${house} Elm St`, ...owner, length, county_line };
  const id = await call("pipes/add", { details });
  for (const at of cracks) {
    const finding = { at, kind: "crack", severity: "minor", note: "x".repeat(300) };
    await call("findings/record", { id, finding });
  }
  return id;
}

function overview() {
  return timed("the crew's table", () => call("board/overview", { query: { sort: "address" } }));
}
