#!/usr/bin/env node
// Fills the built server with a far busier month than a workplace would have, and checks that the
// board is right and quick. It has 300 shifts, with 8 offers each. Then one worker tries to swamp it,
// a shift is split into as many parts as there can be, and a handover is moved in a very long relay.
import assert from "node:assert/strict"
import { spawn } from "node:child_process"
import { setTimeout as sleep } from "node:timers/promises"

const { PROGRAM, URL: site } = process.env
const password = "a-long-password"
const server = spawn(PROGRAM, {
  env: { ...process.env, ADMIN_EMAIL: "admin@example.com", ADMIN_PASSWORD: password, SMTP: "log" },
  timeout: 300_000,
})

let log = ""
for (const stream of [server.stdout, server.stderr]) stream.on("data", text => (log += text))

async function until(find) {
  for (let tries = 0; tries < 600; tries++) {
    const found = await find()
    if (found) return found
    await sleep(50)
  }

  assert.fail(`gave up waiting:\n${log.slice(-2000)}`)
}

function request(cookie, path, args = {}) {
  const headers = { cookie, origin: site, "content-type": "application/json" }
  const body = JSON.stringify(args)
  return fetch(`${site}/_calls/${path}`, { method: "POST", headers, body })
}

async function send(cookie, path, args) {
  const reply = await request(cookie, path, args)
  if (!reply.ok) assert.fail(`${path}: ${await reply.text()}`)
  return reply
}

const call = async (...args) => (await send(...args)).json()

async function signIn(email) {
  const reply = await send("", "account/sign_in", { email, password })
  return reply.headers.getSetCookie().map(cookie => cookie.split(";")[0]).join("; ")
}

async function invite(admin, name) {
  const email = `${name}@example.com`
  log = ""
  await call(admin, "people/invite", { name, email, role: "worker" })
  const [, code] = await until(() => log.match(/\/reset#([\w-]+)[^\w-]/))
  await call("", "reset/set_password", { code, password })
  return signIn(email)
}

// Each helper offers two hours, beginning an hour after the one before.
async function postWithOffers(owner, helpers, day) {
  const shift = { job: "Till", day, starts: "08:00", ends: "17:00" }
  const id = await call(owner, "shifts/post", { new: shift })
  for (const [i, helper] of helpers.entries()) {
    const start = Date.parse(day) / 60_000 + (8 + i) * 60
    await call(helper, "offers/add", { id, span: { start, end: start + 120 } })
  }
}

const dayAhead = days => new Date(Date.now() + days * 86_400_000).toISOString().slice(0, 10)
const clock = minute => new Date(minute * 60_000).toISOString().slice(11, 16)

// Tries to post each minute of a day as a shift, and returns how many were accepted.
async function swamp(owner, day) {
  for (let minute = 0; minute < 1440; minute++) {
    const shift = { job: "Till", day, starts: clock(minute), ends: clock(minute + 1) }
    const reply = await request(owner, "shifts/post", { new: { ...shift, note: "😀".repeat(500) } })
    const answer = await reply.json()
    if (reply.ok) continue
    assert.match(answer.message, /up to 1,000 shifts/)
    return minute
  }

  return 1440
}

async function timed(reader, path, args, limit = 3000) {
  const began = performance.now()
  const reply = await call(reader, path, args)
  const elapsed = Math.round(performance.now() - began)
  console.log(`${path} took ${elapsed} ms${Array.isArray(reply) ? `, for ${reply.length} rows` : ""}.`)
  assert.ok(elapsed < limit)
  return reply
}

const timedBoard = reader => timed(reader, "board/upcoming")

// Every other minute of a 24-hour shift is offered, which takes 120 people with six offers each.
async function splitByTheMinute(admin, owner, helpers, day) {
  const note = "😀".repeat(500)
  const shift = { job: "Desk", day, starts: "00:00", ends: "00:00", note, reason: note }
  const id = await call(owner, "shifts/post", { new: shift })
  for (let i = 0; i < 720; i++) {
    const start = Date.parse(day) / 60_000 + 2 * i
    await call(helpers[i % 120], "offers/add", { id, span: { start, end: start + 1 } })
  }

  const seen = (await call(admin, "board/one", { id })).relay
  await timed(admin, "approvals/approve_covered", { seen }, 10_000)
  const parts = await timed(admin, "board/parts", { id })
  assert.equal(parts.length, 1440)
  assert.ok(parts.every((part, i) => part.stage === (i % 2 ? "needs_cover" : "covered")))

  // A withdrawal that crosses the split names all six of the helper's legs.
  const late = await request(helpers[1], "offers/withdraw", { id, span: parts[2].span })
  assert.match((await late.json()).message, /was split.* approved for( \w+ \S+( and)?){6} Each/)

  // The owner's email lists every other part that's theirs.
  const { relay, span } = await timed(admin, "board/one", { id: parts[720].id })
  await timed(admin, "approvals/reopen_leg", { seen: relay, from: span.start })
  await until(() => log.includes("Also yours:"))
}

// The same people each offer three minutes at a time, which makes a relay of 720 legs.
async function moveInLongRelay(admin, owner, helpers, day) {
  const id = await call(owner, "shifts/post", { new: { job: "Desk", day, starts: "00:00", ends: "00:00" } })
  const midnight = Date.parse(day) / 60_000
  for (let i = 0; i < 720; i++) {
    const span = { start: midnight + Math.max(2 * i - 1, 0), end: midnight + 2 * i + 2 }
    await call(helpers[i % 120], "offers/add", { id, span })
  }

  await call(admin, "approvals/approve", { seen: (await call(admin, "board/one", { id })).relay })
  const leeways = await timed(admin, "board/leeways", { id })
  assert.equal(leeways.length, 719)
  assert.ok(leeways.every(({ at, times }) => times.start === at - 1 && times.end === at + 1))

  const [seen, from] = [(await call(admin, "board/one", { id })).relay, leeways[718].at]
  await timed(admin, "approvals/move_handover", { seen, from, to: from - 1 })
  const { legs } = await call(admin, "board/one", { id })
  assert.deepEqual(legs.slice(-2).map(leg => leg.span.end - leg.span.start), [1, 3])
}

try {
  await until(() => fetch(`${site}/healthz`).catch(() => null))
  const admin = await signIn("admin@example.com")
  await call(admin, "workplace/set_time_zone", { change: { was: null, now: "UTC" } })
  const workers = []
  for (let i = 0; i < 18; i++) workers.push(await invite(admin, `worker${i}`))

  const [owners, helpers] = [workers.slice(0, 10), workers.slice(10)]
  for (let ahead = 1; ahead <= 30; ahead++) {
    const day = dayAhead(ahead)
    await Promise.all(owners.map(owner => postWithOffers(owner, helpers, day)))
  }

  const board = await timedBoard(admin)
  assert.equal(board.length, 300)
  assert.ok(board.every(shift => shift.stage === "ready" && shift.legs.length === 5))

  // The most that anyone needs is a year off from split shifts.
  for (let ahead = 1; ahead <= 365; ahead++) {
    for (const [starts, ends] of [["05:00", "07:00"], ["18:00", "22:00"]]) {
      await call(owners[0], "shifts/post", { new: { job: "Bar", day: dayAhead(ahead), starts, ends } })
    }
  }

  // The swamper has two hours of this relay, so 120 of their posts clash with it.
  const covered = board[10]
  await call(admin, "approvals/approve", { seen: covered.relay })
  const day = new Date(covered.span.start * 60_000).toISOString().slice(0, 10)
  assert.equal(await swamp(helpers[0], day), 1000)
  const swamped = await timedBoard(admin)
  assert.equal(swamped.length, 300 + 730 + 1000)
  assert.equal(swamped.filter(shift => shift.clashes.length === 1).length, 120 + 1)

  for (let i = workers.length; i < 122; i++) workers.push(await invite(admin, `worker${i}`))
  await splitByTheMinute(admin, workers[1], workers.slice(2), dayAhead(40))
  const splintered = await timed(admin, "board/upcoming", {}, 10_000)
  assert.equal(splintered.filter(shift => shift.part_of).length, 1440)

  // Those parts put their owner over the limit, which stops a post but not another split.
  assert.equal(await swamp(workers[1], dayAhead(50)), 0)
  const { id, span, lanes } = board.findLast(shift => shift.owner.name === "worker1")
  await call(admin, "approvals/turn_down", { seen: { id, span }, helper_id: lanes[0].helper.id })
  await call(admin, "approvals/approve_covered", { seen: (await call(admin, "board/one", { id })).relay })
  const [, late] = await call(admin, "board/parts", { id })
  const { relay } = await call(admin, "board/one", { id: late.id })
  await call(admin, "approvals/reopen_leg", { seen: relay, from: relay.legs[1].span.start })
  assert.equal((await call(admin, "board/parts", { id })).length, 4)

  await moveInLongRelay(admin, await invite(admin, "owner"), workers.slice(2), dayAhead(45))
} finally {
  server.kill()
}
