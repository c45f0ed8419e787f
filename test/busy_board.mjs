#!/usr/bin/env node
// Fills the built server with a far busier month than a workplace would have, and checks that the
// board is right and quick. It has 300 shifts, with 8 offers each.
import assert from "node:assert/strict"
import { spawn } from "node:child_process"
import { setTimeout as sleep } from "node:timers/promises"

const { PROGRAM, URL: site } = process.env
const password = "a-long-password"
const server = spawn(PROGRAM, {
  env: { ...process.env, ADMIN_EMAIL: "admin@example.com", ADMIN_PASSWORD: password, SMTP: "log" },
  timeout: 300_000,
})

let log = ""
for (const stream of [server.stdout, server.stderr]) stream.on("data", text => (log += text))

async function until(find) {
  for (let tries = 0; tries < 600; tries++) {
    const found = await find()
    if (found) return found
    await sleep(50)
  }

  assert.fail(`gave up waiting:\n${log.slice(-2000)}`)
}

async function send(cookie, path, args = {}) {
  const headers = { cookie, origin: site, "content-type": "application/json" }
  const body = JSON.stringify(args)
  const reply = await fetch(`${site}/_calls/${path}`, { method: "POST", headers, body })
  if (!reply.ok) assert.fail(`${path}: ${await reply.text()}`)
  return reply
}

const call = async (...args) => (await send(...args)).json()

async function signIn(email) {
  const reply = await send("", "account/sign_in", { email, password })
  return reply.headers.getSetCookie().map(cookie => cookie.split(";")[0]).join("; ")
}

async function invite(admin, name) {
  const email = `${name}@example.com`
  log = ""
  await call(admin, "people/invite", { name, email, role: "worker" })
  const [, code] = await until(() => log.match(/\/reset#([\w-]+)[^\w-]/))
  await call("", "reset/set_password", { code, password })
  return signIn(email)
}

// Each helper offers two hours, beginning an hour after the one before.
async function postWithOffers(owner, helpers, day) {
  const shift = { job: "Till", day, starts: "08:00", ends: "17:00" }
  const id = await call(owner, "shifts/post", { new: shift })
  for (const [i, helper] of helpers.entries()) {
    const start = Date.parse(day) / 60_000 + (8 + i) * 60
    await call(helper, "offers/add", { id, span: { start, end: start + 120 } })
  }
}

try {
  await until(() => fetch(`${site}/healthz`).catch(() => null))
  const admin = await signIn("admin@example.com")
  await call(admin, "workplace/set_time_zone", { change: { was: null, now: "UTC" } })
  const workers = []
  for (let i = 0; i < 18; i++) workers.push(await invite(admin, `worker${i}`))

  const [owners, helpers] = [workers.slice(0, 10), workers.slice(10)]
  for (let ahead = 1; ahead <= 30; ahead++) {
    const day = new Date(Date.now() + ahead * 86_400_000).toISOString().slice(0, 10)
    await Promise.all(owners.map(owner => postWithOffers(owner, helpers, day)))
  }

  const began = performance.now()
  const board = await call(admin, "board/upcoming")
  const elapsed = Math.round(performance.now() - began)
  console.log(`The board of ${board.length} shifts took ${elapsed} ms.`)
  assert.equal(board.length, 300)
  assert.ok(board.every(shift => shift.stage === "ready" && shift.legs.length === 5))
  assert.ok(elapsed < 3000)
} finally {
  server.kill()
}
