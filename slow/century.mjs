// Times a hundred years of history on the built page, in Chromium with no GPU, and weighs it.
// It takes two or three minutes:  stet build && node slow/century.mjs
import assert from 'node:assert'
import { chooseStop, inPage, time, visit } from './chromium.mjs'

async function checkStops() {
  for (const [stop, year] of [[399, 100], [3, 1], [201, 51], [401, 101], [0, 1], [400, 101]]) {
    assert(await time(`stop ${stop}`, () => inPage(chooseStop, stop)) < 1000)
    assert.match(await inPage(() => document.querySelector('.date').innerText), new RegExp(`year ${year}$`))
  }
}

// Four rivers make the most ridges, and a change at the very start leaves the two coasts least to share.
const rivers = [60, 100, 140].map(x => ({ river: [{ x, y: 118 }, { x, y: 80 }] }))
const deeds = [...rivers, { jetty: [{ x: 80, y: 88 }, { x: 80, y: 68 }] }]
const diary = {
  coast: 'strand',
  script: deeds.map(deed => ({ ticks: 0, deed })),
  end: 400 * 90 + 50,
  changes: deeds.map((_, acts) => ({ from: { ticks: 0, acts }, dropped: [], earlier_end: 0 })),
}

await visit('/blank')
await inPage(text => localStorage.setItem('history', text), JSON.stringify(diary))
await time('reload', () => visit('/'))
await checkStops()
await time('Compare', () => inPage(() => document.querySelector('[role=switch]').click()))
await checkStops()
await time('Take back', () => inPage(() => document.querySelector('.timeline button').click()))
process.exit(0)
