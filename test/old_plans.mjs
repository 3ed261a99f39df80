#!/usr/bin/env node
// Imports ten large surveys, which are more than the browser can store, and checks what's kept.
import assert from 'node:assert/strict'
import { choose, click, inPage, load, texts, timed, withPage } from './shared/page.mjs'

function rectangle(kind, east, south, width, depth) {
  const corners = [[0, 0], [width, 0], [width, depth], [0, depth], [0, 0]]
  const coordinates = [corners.map(([x, y]) => [120_000 + east + x, 450_000 - south - y])]
  return { type: 'Feature', properties: { kind }, geometry: { type: 'Polygon', coordinates } }
}

const survey = [
  rectangle('Water level area', 0, 0, 1000, 1200),
  rectangle('Existing ditch', 0, 10, 990, 4),
  ...Array.from({ length: 2000 }, (_, i) =>
    rectangle('Existing building', 5 + 20 * (i % 50), 40 + 20 * Math.floor(i / 50), 10, 10)),
]

const named = new Set()
async function readWarnings() {
  for (const name of (await texts('.toast[data-kind=warning]')).join().match(/permit\d+/g) ?? []) named.add(name)
}

async function importAs(way, name, features) {
  await choose(JSON.stringify({ type: 'FeatureCollection', features }), name)
  await click(way)
  await timed(`import ${name}`, () => click(`Import ${features.length.toLocaleString('en')} shape${features.length > 1 ? 's' : ''}`))
  await readWarnings()
}

const stored = () => inPage(() => ({
  open: JSON.parse(localStorage.plan).title,
  replaced: JSON.parse(localStorage['replaced plans']).map(plan => plan.title),
}))

const retitle = title => inPage(typed => {
  const field = document.querySelector('input.title')
  field.value = typed
  for (const type of ['input', 'change']) field.dispatchEvent(new Event(type, { bubbles: true }))
}, title)

const leaveRoomFor = characters => inPage(left => {
  let size = 0
  for (let step = 2 ** 22; step >= 1; step /= 2) {
    try {
      localStorage.ballast = 'x'.repeat(size + step)
      size += step
    } catch {}
  }

  localStorage.ballast = 'x'.repeat(size - left)
}, characters)

await withPage(async () => {
  const permits = Array.from({ length: 10 }, (_, i) => `permit${i + 1}`)
  for (const name of permits) await importAs('New plan', name, survey)
  await importAs('Add to this plan', 'hall', [rectangle('Building', 20, 1000, 20, 30)])
  await importAs('Add to this plan', 'sheds',
    Array.from({ length: 40 }, (_, i) => rectangle('Building', 100 + 20 * i, 1000, 10, 10)))
  await load()
  assert.deepEqual(await texts('.account .badge'), ['690.0 m² short'])

  await click('New')
  await timed('start a blank site', () => click('Blank site, same rules'))
  await readWarnings()
  await load()
  await click('New')
  const items = (await texts('[role=menuitem]')).slice(2)
  const kept = items.map(item => item.match(/permit\d+/)[0])
  assert.equal(items[0], 'Back to “permit10”, 2,043 shapes')
  assert.equal(kept[1], 'permit9')
  assert.deepEqual([...named, ...kept.toReversed()], permits)

  await timed('go back', () => click(items[0]))
  assert.deepEqual(await texts('.account .badge'), ['690.0 m² short'])

  // An edit that fits to the last character drops nothing, and one more character drops one plan.
  await leaveRoomFor(3)
  const before = await stored()
  await retitle('permit10abc')
  assert.deepEqual(await stored(), { ...before, open: 'permit10abc' })
  await timed('edit, and drop a plan', () => retitle('permit10abcd'))
  assert.deepEqual(await stored(), { open: 'permit10abcd', replaced: before.replaced.slice(0, -1) })
})
