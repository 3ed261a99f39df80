#!/usr/bin/env node
// Takes the samples, and a plan at the limit of 10,000 corners, through the built page in Chromium.
// It prints how long each step took, and README.md's times come from it.
import assert from 'node:assert/strict'
import { spawn } from 'node:child_process'
import { once } from 'node:events'
import fs from 'node:fs'
import http from 'node:http'
import os from 'node:os'
import path from 'node:path'

const types = { '.js': 'text/javascript', '.css': 'text/css', '.html': 'text/html' }
const server = http.createServer((request, reply) => {
  const file = path.join(process.env.SITE, request.url === '/' ? 'index.html' : request.url)
  if (!fs.existsSync(file)) return reply.writeHead(404).end()
  reply.writeHead(200, { 'content-type': types[path.extname(file)] ?? 'text/plain' })
  reply.end(fs.readFileSync(file))
}).listen(0, '127.0.0.1')

const profile = fs.mkdtempSync(path.join(os.tmpdir(), 'imports-'))
const browser = spawn(
  process.env.CHROME_PATH ?? 'chromium',
  ['--headless', '--no-sandbox', '--remote-debugging-pipe', '--window-size=1440,1040', `--user-data-dir=${profile}`],
  { stdio: ['ignore', 'ignore', 'ignore', 'pipe', 'pipe'], timeout: 240_000 },
)

// Chromium's debugging messages are JSON, each ended by a zero byte.
const waiting = new Map()
let unread = '', sessionId
browser.stdio[4].setEncoding('utf8').on('data', text => {
  const messages = (unread + text).split('\0')
  unread = messages.pop()
  for (const message of messages.map(JSON.parse)) waiting.get(message.id)?.(message.result)
})

const closed = once(browser, 'exit')
function send(method, params = {}) {
  const id = waiting.size + 1
  browser.stdio[3].write(JSON.stringify({ id, method, params, sessionId }) + '\0')
  const answer = new Promise(resolve => waiting.set(id, resolve))
  return Promise.race([answer, closed.then(() => assert.fail('Chromium has stopped'))])
}

// Runs a function in the page, and waits until what it did has been drawn.
async function inPage(work, ...values) {
  const expression = `(async () => {
    const result = await (${work})(...${JSON.stringify(values)})
    for (let i = 0; i < 3; i++) await new Promise(requestAnimationFrame)
    return result
  })()`
  const answer = await send('Runtime.evaluate', { expression, awaitPromise: true, returnByValue: true })
  assert.equal(answer.exceptionDetails, undefined)
  return answer.result.value
}

const texts = selector => inPage(it => [...document.querySelectorAll(it)].map(found => found.textContent), selector)

const click = label => inPage(wanted => {
  const controls = [...document.querySelectorAll('button, label')]
  controls.find(it => (it.ariaLabel ?? it.textContent.trim()) === wanted).click()
}, label)

const choose = file => inPage(async text => {
  const input = document.querySelector("input[accept^='.geojson']"), chosen = new DataTransfer()
  chosen.items.add(new File([text], 'site.geojson'))
  input.files = chosen.files
  input.dispatchEvent(new Event('change', { bubbles: true }))
  while (!document.querySelector('dialog')) await new Promise(requestAnimationFrame)
}, file)

const exported = () => inPage(() => new Promise(resolve => {
  URL.createObjectURL = file => (resolve(file.text()), 'javascript:void 0')
  document.querySelector('[aria-label=Export]').click()
}))

async function timed(step, work) {
  const start = performance.now(), result = await work()
  console.log(`  ${step}: ${((performance.now() - start) / 1000).toFixed(2)} s`)
  return result
}

async function takeThrough(title, survey, drawing) {
  console.log(title)
  await timed('show the dialog', () => choose(JSON.stringify(survey)))
  await click('New plan')
  await timed('import', () => click(`Import ${survey.features.length} shapes`))
  await choose(JSON.stringify(drawing))
  await timed('add the drawing', () => click(`Import ${drawing.features.length} shapes`))
  await click('Hall pond')
  await timed('edit', () => click('Turn left'))
  await timed('grow a pond', () => click('Grow to meet the shortfall'))
  await click('Deselect')
  await click(drawing.features.find(it => it.properties.kind === 'Building').properties.name)
  await timed('tick a green roof', () => click('Green roof'))
  await timed('zoom', () => click('Zoom in'))
  await timed('show the sheet', () => click('Balance sheet'))
  const figures = await texts('.verdict, .sheet-findings, .ledger, .schedule')
  assert.equal(figures[0], "The plan meets the board's rules")
  assert.match(figures.join(), /Green roofs/)
  await click('Back to the map')

  await choose(await timed('export', exported))
  await click('New plan')
  await click(`Import ${survey.features.length + drawing.features.length} shapes`)
  await click('Balance sheet')
  assert.deepEqual(await texts('.verdict, .sheet-findings, .ledger, .schedule'), figures)
  await click('Back to the map')
}

const sample = name => JSON.parse(fs.readFileSync(`samples/${name}.geojson`, 'utf8'))
const cornersOf = ({ geometry }) =>
  geometry.type === 'LineString' ? 2 : geometry.coordinates.flat().length - geometry.coordinates.length
const movedEast = it => typeof it[0] === 'number' ? [it[0] + 1400, it[1]] : it.map(movedEast)

// The survey with as much of a copy beside it as leaves the plan with just 10,000 corners.
function doubled(survey, drawing) {
  const features = [...survey.features]
  let room = 10_000 - [...features, ...drawing.features].reduce((sum, it) => sum + cornersOf(it), 0)
  for (const feature of survey.features.toSorted((a, b) => cornersOf(b) - cornersOf(a))) {
    if (cornersOf(feature) > room) continue
    room -= cornersOf(feature)
    features.push({ ...feature, geometry: { ...feature.geometry, coordinates: movedEast(feature.geometry.coordinates) } })
  }

  assert.equal(room, 0)
  return { ...survey, features }
}

try {
  const { targetId } = await send('Target.createTarget', { url: 'about:blank' })
  ;({ sessionId } = await send('Target.attachToTarget', { targetId, flatten: true }))
  await send('Page.navigate', { url: `http://127.0.0.1:${server.address().port}/` })
  while ((await texts('.verdict')).length === 0);

  const [survey, drawing] = [sample('survey'), sample('drawing')]
  await takeThrough('The sample survey', survey, drawing)
  await takeThrough('10,000 corners', doubled(survey, drawing), drawing)
} finally {
  browser.kill()
  server.close()
  await closed
  fs.rmSync(profile, { recursive: true, force: true, maxRetries: 10 })
}
