// Serves the built page, and drives it in Chromium, for the scripts beside this folder.
import assert from 'node:assert/strict'
import { spawn } from 'node:child_process'
import { once } from 'node:events'
import fs from 'node:fs'
import http from 'node:http'
import os from 'node:os'
import path from 'node:path'

const types = { '.js': 'text/javascript', '.css': 'text/css', '.html': 'text/html' }
const server = http.createServer((request, reply) => {
  const file = path.join(process.env.SITE, request.url === '/' ? 'index.html' : request.url)
  if (!fs.existsSync(file)) return reply.writeHead(404).end()
  reply.writeHead(200, { 'content-type': types[path.extname(file)] ?? 'text/plain' })
  reply.end(fs.readFileSync(file))
}).listen(0, '127.0.0.1')

const profile = fs.mkdtempSync(path.join(os.tmpdir(), 'imports-'))
const browser = spawn(
  process.env.CHROME_PATH ?? 'chromium',
  ['--headless', '--no-sandbox', '--remote-debugging-pipe', '--window-size=1440,1040', `--user-data-dir=${profile}`],
  { stdio: ['ignore', 'ignore', 'ignore', 'pipe', 'pipe'], timeout: 240_000 },
)

// Chromium's debugging messages are JSON, each ended by a zero byte.
const waiting = new Map()
let unread = '', sessionId
browser.stdio[4].setEncoding('utf8').on('data', text => {
  const messages = (unread + text).split('\0')
  unread = messages.pop()
  for (const message of messages.map(JSON.parse)) waiting.get(message.id)?.(message.result)
})

const closed = once(browser, 'exit')
function send(method, params = {}) {
  const id = waiting.size + 1
  browser.stdio[3].write(JSON.stringify({ id, method, params, sessionId }) + '\0')
  const answer = new Promise(resolve => waiting.set(id, resolve))
  return Promise.race([answer, closed.then(() => assert.fail('Chromium has stopped'))])
}

// Runs a function in the page, and waits until what it did has been drawn.
export async function inPage(work, ...values) {
  const expression = `(async () => {
    const result = await (${work})(...${JSON.stringify(values)})
    for (let i = 0; i < 3; i++) await new Promise(requestAnimationFrame)
    return result
  })()`
  const answer = await send('Runtime.evaluate', { expression, awaitPromise: true, returnByValue: true })
  assert.equal(answer.exceptionDetails, undefined)
  return answer.result.value
}

export const texts = selector => inPage(it => [...document.querySelectorAll(it)].map(found => found.textContent), selector)

export const click = label => inPage(wanted => {
  const controls = [...document.querySelectorAll('button, label, [role=menuitem]')]
  controls.find(it => (it.ariaLabel ?? it.textContent.trim()) === wanted).click()
}, label)

export const choose = (file, name = 'site') => inPage(async (text, stem) => {
  const input = document.querySelector("input[accept^='.geojson']"), chosen = new DataTransfer()
  chosen.items.add(new File([text], `${stem}.geojson`))
  input.files = chosen.files
  input.dispatchEvent(new Event('change', { bubbles: true }))
  while (!document.querySelector('dialog')) await new Promise(requestAnimationFrame)
}, file, name)

export async function timed(step, work) {
  const start = performance.now(), result = await work()
  console.log(`  ${step}: ${((performance.now() - start) / 1000).toFixed(2)} s`)
  return result
}

// Loads the page, or loads it again.
export async function load() {
  await send('Page.navigate', { url: `http://127.0.0.1:${server.address().port}/` })
  while ((await texts('.verdict')).length === 0);
}

// Does the work on the page in a fresh browser, and then stops the browser and the server.
export async function withPage(work) {
  try {
    const { targetId } = await send('Target.createTarget', { url: 'about:blank' })
    ;({ sessionId } = await send('Target.attachToTarget', { targetId, flatten: true }))
    await load()
    await work()
  } finally {
    browser.kill()
    server.close()
    await closed

    // Chromium's helpers may go on writing for a moment, and this tries the whole removal again.
    await fs.promises.rm(profile, { recursive: true, force: true, maxRetries: 10 })
  }
}
