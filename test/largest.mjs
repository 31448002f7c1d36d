#!/usr/bin/env node
// Sends the built server the most that it allows: photographs of 3 MB, a change of role that
// cancels 10,000 viewings whose mail is all refused, and spells on every day that's open. It also
// disables a conservator who has 10,000 invitations waiting.
//
// RESCHEDULED of the cancelled viewings have each been rescheduled 10 times, and the first spell displaces
// 32 viewings on each of BUSY_DAYS days. slow/largest.sh raises each to all of them.
import assert from "node:assert/strict"
import { spawn } from "node:child_process"
import { randomUUID } from "node:crypto"
import { once } from "node:events"
import { createServer } from "node:net"
import { setTimeout as sleep } from "node:timers/promises"

const busy_days = Number(process.env.BUSY_DAYS ?? 60)
const rescheduled = Number(process.env.RESCHEDULED ?? 500)
const password = "a long password"
const settings = { ADMIN_EMAIL: "admin@example.com", ADMIN_PASSWORD: password, SMTP: "log" }
let server
let log = ""

async function restart(mail_settings = {}) {
  if (server?.kill()) await once(server, "close")
  log = ""
  server = spawn(process.env.PROGRAM, { env: { ...process.env, ...settings, ...mail_settings }, timeout: 1_200_000 })
  for (const stream of [server.stdout, server.stderr]) stream.on("data", text => (log += text))
  await logged(/ready \d+/)
}

// Starts a mail relay that refuses every address, and returns the settings for it.
async function refusing_relay() {
  const relay = createServer(socket => {
    socket.on("error", () => {}).write("220 ready\r\n")
    socket.on("data", line => socket.write(/^RCPT/.test(line) ? "550 5.1.1 no such user\r\n" : "250 ok\r\n"))
  })

  await once(relay.listen(0, "127.0.0.1").unref(), "listening")
  return { SMTP: `127.0.0.1:${relay.address().port}`, MAIL_FROM: "app@example.com", SITE_URL: process.env.URL }
}

async function logged(pattern) {
  while (!pattern.test(log)) {
    assert.equal(server.exitCode ?? server.signalCode, null, log.slice(-2000))
    await sleep(50)
  }
  return log.match(pattern)
}

// Returns a function that calls an export, and keeps the session's cookie.
function client() {
  const call = async (name, args = {}, photo = null) => {
    const headers = { cookie: call.cookie, origin: process.env.URL }

    // An account has 100,000 keys a day, which is too few for 10,000 viewings and their reschedulings.
    if (name !== "amending/reschedule") headers["idempotency-key"] = randomUUID()
    let body = JSON.stringify(args)
    if (photo) {
      const form = new FormData()
      form.append("arguments", body)
      form.append("photo", new Blob([photo]), "photo")
      body = form
    } else {
      headers["content-type"] = "application/json"
    }

    const reply = await fetch(`${process.env.URL}/_calls/${name}`, { method: "POST", headers, body })
    call.cookie = reply.headers.getSetCookie()[0]?.split(";")[0] ?? call.cookie
    const text = await reply.text()
    assert.equal(reply.status, 200, `${name}: ${text}`)
    return JSON.parse(text)
  }

  call.cookie = ""
  return call
}

async function upload_largest(conservator, work_id) {
  const start = Buffer.from([0xff, 0xd8])
  const scan = Buffer.from([0xff, 0xda, 0, 2])
  const end = Buffer.from([0xff, 0xd9])
  const all_pixels = Buffer.concat([start, scan, Buffer.alloc(2_999_992, "ff00", "hex"), end])
  const all_comments = Buffer.concat([start, Buffer.alloc(2_999_992, "fffe0002", "hex"), scan, end])
  for (const [file, expected] of [
    [all_pixels, all_pixels],
    [all_comments, Buffer.concat([start, scan, end])],
  ]) {
    const { photo_id } = await conservator("works/one", { id: work_id })
    await conservator("photos/set", { seen: { work_id, photo_id }, photo: 1 }, file)
    const headers = { cookie: conservator.cookie }
    const reply = await fetch(`${process.env.URL}/photos/${work_id}`, { headers })
    assert.ok(expected.equals(Buffer.from(await reply.arrayBuffer())))
  }
}

async function invited(conservator, name, role, email = `${name}@example.com`) {
  const person = client()
  log = ""
  await conservator("people/invite", { name, email, role })
  await person("reset/set_password", { code: (await logged(/reset#(\w+)"/))[1], password })
  await person("account/sign_in", { email, password })
  return person
}

async function demote_busiest(conservator, work_ids) {
  const longest_address = `${"o".repeat(64)}@${`${"x".repeat(61)}.`.repeat(3)}com`
  const custodian = await invited(conservator, "osaro", "custodian", longest_address)
  const next_year = new Date().getUTCFullYear() + 1
  await Promise.all(work_ids.map(async work_id => {
    for (let i = 0; i < 10_000 / work_ids.length; i++) {
      const day_in = month => new Date(Date.UTC(next_year, month, 1 + (i >> 5))).toISOString().slice(0, 10)
      const slot = { day: day_in(0), start: 540 + (i % 32) * 15, minutes: 15 }
      const id = await custodian("booking/reserve", { work_id, slot, lamp: "dim", purpose: "𝕩".repeat(500) })
      if (i >= rescheduled / work_ids.length) continue
      for (let revision = 0; revision < 10; revision++) {
        await custodian("amending/reschedule", { id, revision, day: day_in(revision + 1), start: slot.start })
      }
    }
  }))

  const { id } = (await conservator("people/list")).find(person => person.name === "osaro")
  assert.equal(await conservator("people/count_lost", { id, role: "researcher" }), 10_000)
  await restart(await refusing_relay())
  console.time("cancelling 10,000")
  await conservator("people/set_role", { id, role: "researcher", agreed: 10_000 })
  console.timeEnd("cancelling 10,000")
  const viewings = await custodian("viewings/mine")
  assert.equal(viewings.filter(viewing => viewing.stage === "cancelled").length, 10_000)

  console.time("warning of 10,000")
  const deadline = Date.now() + 600_000
  while ((await conservator("notices/warnings")).length < 10_000) {
    assert.ok(Date.now() < deadline, log.slice(-2000))
    await sleep(1000)
  }

  console.timeEnd("warning of 10,000")
  await restart()
  await conservator("notices/mark_told", { id: viewings[0].id })
  console.time("listing the warnings")
  assert.equal((await conservator("notices/warnings")).length, 9_999)
  console.timeEnd("listing the warnings")
}

async function disable_busiest(conservator) {
  const bo = await invited(conservator, "bo", "conservator")
  const before = await conservator("people/list")
  await Promise.all(Array.from({ length: 20 }, async (_, lane) => {
    for (let i = lane; i < 10_000; i += 20) {
      await bo("people/invite", { name: "𝕩".repeat(100), email: `guest${i}@example.com`, role: "conservator" })
    }
  }))

  const { id } = (await conservator("people/list")).find(person => person.name === "bo")
  assert.equal(await conservator("people/count_invitations", { id }), 10_000)
  console.time("withdrawing 10,000")
  await conservator("people/set_disabled", { id, is_disabled: true })
  console.timeEnd("withdrawing 10,000")
  assert.equal((await conservator("people/list")).length, before.length)
}

// Reschedules a viewing back and forth between its own time and one that's freed for it.
async function reschedule_often(researcher) {
  const [freed, { id, slot }] = await researcher("viewings/mine")
  await researcher("amending/cancel", { id: freed.id, revision: 0, reason: "" })
  const reschedule = revision => {
    const { day, start } = revision % 2 ? slot : freed.slot
    return researcher("amending/reschedule", { id, revision, day, start })
  }

  for (let revision = 0; revision < 10; revision++) await reschedule(revision)
  await assert.rejects(reschedule(10), /rescheduled as often as it can be/)
  assert.equal((await researcher("viewings/one", { id })).history.length, 10)
  const { work_id } = freed
  await researcher("booking/reserve", { work_id, slot: freed.slot, lamp: "dim", purpose: "" })
}

async function fill_with_spells(conservator, work_id) {
  const next_year = new Date().getUTCFullYear() + 1
  const days = []
  for (let ms = Date.now() + 2 * 86_400_000; new Date(ms).getUTCFullYear() <= next_year; ms += 86_400_000) {
    days.push(new Date(ms).toISOString().slice(0, 10))
  }

  const researchers = []
  for (const name of ["a", "b", "c"]) researchers.push(await invited(conservator, name, "researcher"))
  const busy = days.slice(0, busy_days)
  await Promise.all(Array.from({ length: 32 }, async (_, quarter) => {
    for (const day of busy) {
      const slot = { day, start: 540 + quarter * 15, minutes: 15 }
      await researchers[quarter % 3]("booking/reserve", { work_id, slot, lamp: "dim", purpose: "" })
    }
  }))

  await reschedule_often(researchers[0])
  const [daily, note] = [{ minutes: 1440, lux: 100_000 }, "𝕩".repeat(500)]
  const terms = { kind: "display", days: { first: days[0], last: days.at(-1) }, daily }
  const { displaced, revision } = await conservator("spell_booking/preview", { work_id, terms })
  assert.equal(displaced.length, busy.length * 32)
  const agreed = displaced.map(viewing => viewing.id).sort()
  console.time(`displacing ${agreed.length}`)
  const id = await conservator("spell_booking/book", { work_id, terms, agreed, revision, note })
  console.timeEnd(`displacing ${agreed.length}`)
  await logged(/Your viewing has been cancelled/)
  await conservator("spell_amending/cancel", { id, revision: 1, reason: note })

  for (const day of days) {
    const terms = { kind: "display", days: { first: day, last: day }, daily }
    await conservator("spell_booking/book", { work_id, terms, agreed: [], revision: 0, note })
  }

  assert.equal((await researchers[0]("spells/of_work", { work_id })).length, days.length)
  const { years } = await conservator("works/one", { id: work_id })
  assert.equal(years[0].ledger.spells + years[1].ledger.spells, days.length * 1440 * 100_000)
}

try {
  await restart()
  const conservator = client()
  await conservator("account/sign_in", { email: settings.ADMIN_EMAIL, password })
  const work_ids = []
  for (let i = 0; i < 20; i++) {
    const details = { title: "𝕩".repeat(100), number: "𝕩".repeat(28) + i, material: "metal" }
    work_ids.push(await conservator("works/add", { work: { details } }))
  }

  await upload_largest(conservator, work_ids[0])
  await demote_busiest(conservator, work_ids)
  await fill_with_spells(conservator, work_ids[0])
  await disable_busiest(conservator)
} finally {
  server.kill()
}
