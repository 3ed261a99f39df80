#!/usr/bin/env node
// Takes the samples, and a plan at the limit of 10,000 corners, through the built page in Chromium.
// It prints how long each step took, and README.md's times come from it.
import assert from 'node:assert/strict'
import fs from 'node:fs'
import { choose, click, inPage, texts, timed, withPage } from './shared/page.mjs'

const exported = () => inPage(() => new Promise(resolve => {
  URL.createObjectURL = file => (resolve(file.text()), 'javascript:void 0')
  document.querySelector('[aria-label=Export]').click()
}))

async function takeThrough(title, survey, drawing) {
  console.log(title)
  await timed('show the dialog', () => choose(JSON.stringify(survey)))
  await click('New plan')
  await timed('import', () => click(`Import ${survey.features.length} shapes`))
  await choose(JSON.stringify(drawing))
  await timed('add the drawing', () => click(`Import ${drawing.features.length} shapes`))
  await click('Hall pond')
  await timed('edit', () => click('Turn left'))
  await timed('grow a pond', () => click('Grow to meet the shortfall'))
  await click('Deselect')
  await click(drawing.features.find(it => it.properties.kind === 'Building').properties.name)
  await timed('tick a green roof', () => click('Green roof'))
  await timed('zoom', () => click('Zoom in'))
  await timed('show the sheet', () => click('Balance sheet'))
  const figures = await texts('.verdict, .sheet-findings, .ledger, .schedule')
  assert.equal(figures[0], "The plan meets the board's rules")
  assert.match(figures.join(), /Green roofs/)
  await click('Back to the map')

  await choose(await timed('export', exported))
  await click('New plan')
  await click(`Import ${survey.features.length + drawing.features.length} shapes`)
  await click('Balance sheet')
  assert.deepEqual(await texts('.verdict, .sheet-findings, .ledger, .schedule'), figures)
  await click('Back to the map')
}

const sample = name => JSON.parse(fs.readFileSync(`samples/${name}.geojson`, 'utf8'))
const cornersOf = ({ geometry }) =>
  geometry.type === 'LineString' ? 2 : geometry.coordinates.flat().length - geometry.coordinates.length
const movedEast = it => typeof it[0] === 'number' ? [it[0] + 1400, it[1]] : it.map(movedEast)

// The survey with as much of a copy beside it as leaves the plan with just 10,000 corners.
function doubled(survey, drawing) {
  const features = [...survey.features]
  let room = 10_000 - [...features, ...drawing.features].reduce((sum, it) => sum + cornersOf(it), 0)
  for (const feature of survey.features.toSorted((a, b) => cornersOf(b) - cornersOf(a))) {
    if (cornersOf(feature) > room) continue
    room -= cornersOf(feature)
    features.push({ ...feature, geometry: { ...feature.geometry, coordinates: movedEast(feature.geometry.coordinates) } })
  }

  assert.equal(room, 0)
  return { ...survey, features }
}

await withPage(async () => {
  const [survey, drawing] = [sample('survey'), sample('drawing')]
  await takeThrough('The sample survey', survey, drawing)
  await takeThrough('10,000 corners', doubled(survey, drawing), drawing)
})
