// See many_bills.sh. Ann has every bill, which is the worst case for her own screen too.
import assert from "node:assert/strict";
import { admin, newClient, timed, until, withServer } from "./server.mjs";

const [crew, ann] = [newClient(), newClient()];

await withServer(async (printed) => {
  await crew("account/sign_in", admin);
  await crew("people/invite", { name: "Ann", email: "ann@example.com", role: "homeowner" });
  const [, code] = await until("her invitation", () => printed().match(/\/reset#([\w.-]+)/));
  await ann("reset/set_password", { code, password: admin.password });
  await ann("account/sign_in", { email: "ann@example.com", password: admin.password });

  const pipes = await inTens(Array.from({ length: 500 }, (_, house) => house), agreedPipe);
  await timed("5,000 finished digs", () => inTens(pipes, finishDigs));
  const id = await timed("ten agreements, beside her 5,000 bills", () => agreedPipe(500));
  assert.deepEqual(await timed("the links on a pipe", () => ann("bills/of_digs", { id })), []);
  assert.equal(await timed("her overdue bill", () => ann("credit/overdue_bill", {})), null);

  const reason = "𠮷".repeat(100);
  await timed("1,000 entries", async () => {
    for (let entries = 0; entries < 1000; entries++) {
      const [name, rest] = [["pay", { amount: 0.03 }], ["undo", { position: entries - 1 }], ["pay", { amount: 0.02 }], ["waive", { amount: 0.01 }]][entries % 4];
      await crew(`entries/${name}`, { number: 1, seen: { entries }, reason, ...rest });
    }
  });
  const statement = await timed("the longest bill", () => ann("bills/statement", { number: 1 }));
  assert.deepEqual([statement.lines.length, statement.balance], [1000, 177.5]);

  const totals = { billed: 5000 * 185, paid: 5, waived: 2.5, owed: 5000 * 185 - 7.5, overdue: 0 };
  const own = await timed("her first screen", () => ann("bill_lists/mine", {}));
  assert.deepEqual(own.totals, totals);
  assert.deepEqual(own.rows.map((row) => row.number), Array.from({ length: 5000 }, (_, i) => i + 1));

  for (const [query, count] of [
    [{ page: 200 }, 5000],
    [{ search: "#4999", filter: "status:not_yet_due" }, 1],
    [{ search: "x".repeat(100) + " ann@example.com" }, 5000],
    [{ search: "e ".repeat(1000), page_size: 1000 }, 5000],
  ]) {
    const started = performance.now();
    const overview = await timed("the crew's screen", () => crew("bill_lists/overview", { query }));
    assert.deepEqual([overview.page.total, overview.totals], [count, totals]);
    assert.ok(performance.now() - started < 2000, "the crew's screen is slow");
  }
});

// Adds a pipe that has the longest address and ten agreed digs of a foot each, and returns its id.
async function agreedPipe(house) {
  const address = `${house} Elm St `.padEnd(120, "x");
  const owner = { owner_name: "Ann", owner_email: "ann@example.com" };
  const id = await crew("pipes/add", { details: { address, ...owner, length: 200, county_line: 100 } });
  for (let at = 0; at < 100; at += 10) {
    await crew("findings/record", { id, finding: { at, kind: "crack", severity: "minor" } });
  }
  for (const dig of (await ann("pipes/report", { id })).digs) await ann("offers/agree", { id, seen: dig.private });
  return id;
}

async function finishDigs(id) {
  await crew("trench/open", { id, seen: (await crew("pipes/report", { id })).job });
  for (const dig of (await crew("pipes/report", { id })).digs) await crew("trench/finish", { id, seen: dig });
}

async function inTens(items, work) {
  const results = [];
  for (let first = 0; first < items.length; first += 10) {
    results.push(...(await Promise.all(items.slice(first, first + 10).map(work))));
  }
  return results;
}
