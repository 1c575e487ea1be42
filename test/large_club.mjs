#!/usr/bin/env node
// Times clicks in the built site, in Chromium, on clubs of 100 members, 200 things and 200 requests.
// Each has to be answered within two seconds. What's counted is the processor time of the page's
// thread, so that other work on the machine doesn't count against it.
import { spawn, spawnSync } from "node:child_process"
import { mkdtempSync, readFileSync, rmSync, writeFileSync } from "node:fs"
import { createServer } from "node:http"
import { tmpdir } from "node:os"
import { extname, join } from "node:path"

const limitSeconds = 2

// Member m owns things 2m and 2m + 1, and offers both for each of two kinds, unless a shape says
// otherwise. Between them, these shapes have tens of thousands of trades and every ring or none.
const shapes = {
  "20 kinds": { kindOf: () => below(20), asks: () => [below(10), 10 + below(10)] },
  "6 kinds": { kindOf: () => below(6), asks: () => [below(3), 3 + below(3)] },
  "2 kinds": { kindOf: (thing) => thing % 2, asks: () => [0, 1] },
  "400 kinds": { kindOf: (thing) => thing, asks: (member) => [200 + member, 300 + member] },
  "only rings of four": layers(4),
  "only rings of five": layers(5),
  "one way": {
    kindOf: (thing) => Math.floor(thing / 40),
    asks: (member) => [1, 2].map((step) => Math.floor(member / 20) + step),
  },
  "two hoarders": {
    ownerOf: (thing) => (thing < 100 ? thing : thing % 2),
    kindOf: () => below(4),
    asks: () => [below(2), 2 + below(2)],
  },
  "a hundred namesakes": {
    ownerOf: (thing) => (thing < 100 ? thing : 0),
    kindOf: (thing) => thing % 2,
    asks: () => [0, 1],
    nameOf: () => "A well-thumbed paperback",
  },
}

// Each layer of members asks for the two kinds that the next one has.
function layers(count) {
  return {
    kindOf: (thing) => thing % (2 * count),
    asks: (member) => [0, 1].map((which) => 2 * ((member + 1) % count) + which),
  }
}

let seed = 1
function below(bound) {
  seed = (seed * 48271) % 2147483647
  return seed % bound
}

function savedClub({ kindOf, asks, nameOf, ownerOf = (thing) => Math.floor(thing / 2) }) {
  const upTo = (count) => [...Array(count).keys()]
  const items = upTo(200).map((n) => {
    const listing = {
      name: nameOf?.(n) ?? `Thing ${n}`,
      note: `Note ${n}`,
      picture: "📦",
      offered_on: `2020-01-${10 + below(20)}`,
      is_bulky: below(10) === 0,
      kind: `Kind ${kindOf(n)}`,
    }
    return [200 + n, { owner: 100 + ownerOf(n), listing }]
  })
  const thingsOf = (member) => upTo(200).filter((n) => ownerOf(n) === member).map((n) => 200 + n)
  const club = {
    offices: upTo(3).map((n) => [n, `Office ${n}`]),
    members: upTo(100).map((n) => [100 + n, { name: `Member${n}`, office: below(3) }]),
    items,
    wishes: [],
    turned_down: [],
    rings: [],
    requests: upTo(100).flatMap((n) =>
      asks(n).map((kind) => [{ member: 100 + n, kind: `Kind ${kind}` }, thingsOf(n)])),
    met_requests: [],
    next_id: 400,
  }
  return JSON.stringify({ club })
}

// Each is a name, what to click, and anything to type first. Those marked "?" aren't there in a club
// that has no rings.
const clicks = [
  ["start a ring?", ".proposal .primary"],
  ["Rings", "nav [href='#rings']"],
  ["agree?", ".steps input"],
  ["preview a withdrawal?", ".trade button"],
  ["withdraw?", "dialog button.danger"],
  ["Things", "nav [href='#things']"],
  ["open a thing", "tbody .title"],
  ["mark it as bulky", "dialog [type=checkbox]"],
  ["save it", "dialog .primary"],
  ["Wanted", "nav [href='#wanted']"],
  ["open a request's menu", "tbody button"],
  ["remove it", "[role=menuitem]:last-of-type"],
  ["People", "nav [href='#people']"],
  ["Map", "nav [href='#map']"],
  ["choose a thing", ".node"],
  ["Undo on the Map", "[aria-label=Undo]"],
  ["Proposals", "nav [href='#proposals']"],
  ["Undo", "[aria-label=Undo]"],
  ["Wanted again", "nav [href='#wanted']"],
  ["open a kind", "[aria-label='Rename Kind 0']"],
  ["rename it", "dialog .primary", "Shelter"],
  ["open another", "[aria-label='Rename Kind 1']"],
  ["preview a merge", "dialog .primary", "shelter"],
  ["merge", "dialog.confirm .primary"],
  ["Proposals after it", "nav [href='#proposals']"],
  ["undo the merge", "[aria-label=Undo]"],
]

const chromium = [process.env.CHROME_PATH, "chromium", "google-chrome"]
  .find((name) => name && spawnSync(name, ["--version"]).status === 0)
if (!chromium) {
  writeFileSync(process.env.SKIP_FILE, "Chromium wasn't found.")
  process.exit(0)
}

const server = createServer((request, response) => {
  const path = new URL(request.url, "http://site").pathname.replace(/\/$/, "/index.html")
  try {
    const body = readFileSync(join(process.env.SITE, path))
    const type = { ".html": "text/html", ".js": "text/javascript" }[extname(path)]
    response.writeHead(200, type && { "content-type": type }).end(body)
  } catch {
    response.writeHead(404).end()
  }
})
await new Promise((resolve) => server.listen(0, "127.0.0.1", resolve))
const address = `http://127.0.0.1:${server.address().port}/`

// Chromium won't run as root with its sandbox on.
const profile = mkdtempSync(join(tmpdir(), "swap-circle-"))
const flags = ["--headless", "--remote-debugging-pipe", "--window-size=1280,900"]
if (process.getuid() === 0) flags.push("--no-sandbox")
const browser = spawn(chromium, [...flags, `--user-data-dir=${profile}`], {
  stdio: ["ignore", "ignore", "pipe", "pipe", "pipe"],
  timeout: 300_000,
})

// Chromium's helper processes outlive it, and go on writing to the profile. They inherit its stderr,
// so with that as a pipe, "close" comes only when the last of them has gone.
browser.stderr.resume()

const waiting = new Map()
let unread = "", lastId = 0, sessionId
browser.stdio[4].setEncoding("utf8").on("data", (chunk) => {
  const messages = (unread + chunk).split("\0")
  unread = messages.pop()
  for (const message of messages.map((text) => JSON.parse(text))) waiting.get(message.id)?.(message)
})

process.exitCode = 1
browser.on("close", () => {
  rmSync(profile, { recursive: true, force: true, maxRetries: 5 })
  process.exit()
})

async function send(method, params = {}) {
  browser.stdio[3].write(JSON.stringify({ id: ++lastId, sessionId, method, params }) + "\0")
  const { result, error } = await new Promise((resolve) => waiting.set(lastId, resolve))
  if (error || result.exceptionDetails) throw new Error(`${method}: ${JSON.stringify(error ?? result)}`)
  return result
}

async function evaluate(expression) {
  return (await send("Runtime.evaluate", { expression, awaitPromise: true })).result.value
}

async function visit(path) {
  await send("Page.navigate", { url: address + path })
  await evaluate(`document.readyState === "complete" || new Promise((done) => onload = done)`)
}

// Returns the time that a step takes, up to the frame that shows it.
async function timed(step) {
  const threadTime = async () =>
    (await send("Performance.getMetrics")).metrics.find((it) => it.name === "ThreadTime").value
  const before = await threadTime()
  await step()
  for (let frames = 0; frames < 3; frames++) await evaluate("new Promise(requestAnimationFrame)")
  return (await threadTime()) - before
}

try {
  const { targetId } = await send("Target.createTarget", { url: "about:blank" })
  sessionId = (await send("Target.attachToTarget", { targetId, flatten: true })).sessionId
  await send("Performance.enable", { timeDomain: "threadTicks" })

  let slowest = 0
  for (const [name, shape] of Object.entries(shapes)) {
    await visit("icon.svg")
    await evaluate(`localStorage.setItem("swap-circle", ${JSON.stringify(savedClub(shape))})`)
    await timed(() => visit(""))
    if (await evaluate(`document.querySelectorAll(".queue li").length`) !== 100) {
      throw new Error(`The club of ${name} wasn't shown.`)
    }

    const hasRings = await evaluate(`document.querySelector(".proposal") !== null`)
    const times = []
    for (const [click, selector, typed] of clicks) {
      if (click.endsWith("?") && !hasRings) continue
      if (typed) {
        await evaluate(`document.querySelector("dialog input").select()`)
        await send("Input.insertText", { text: typed })
      }

      const seconds = await timed(() => evaluate(`void document.querySelector(${JSON.stringify(selector)})
        .dispatchEvent(new MouseEvent("click", { bubbles: true, cancelable: true }))`))
      slowest = Math.max(slowest, seconds)
      times.push(`${click.replace("?", "")} ${seconds.toFixed(2)}`)
    }

    console.log(`${name}: ${times.join(", ")}`)
  }

  console.log(`The slowest click took ${slowest.toFixed(2)} s.`)
  if (slowest < limitSeconds) process.exitCode = 0
} catch (error) {
  console.error(error)
}

browser.kill()
