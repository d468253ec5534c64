// Drags the swell at length on the built page, in a pause and during Play, and times the waits that
// follow. It takes about six minutes:  stet build && node slow/drags.mjs
import assert from 'node:assert'
import { setTimeout as sleep } from 'node:timers/promises'
import { chooseStop, inPage, send, time, visit } from './chromium.mjs'

// There are five pixels to a cell, and few of them have to be drawn.
await send('Emulation.setDeviceMetricsOverride', { width: 960, height: 600, deviceScaleFactor: 0.05, mobile: false })

const spring = year => (year - 1) * 4
const read = selector => inPage(selector => document.querySelector(selector).innerText, selector)
const click = selector => inPage(selector => document.querySelector(selector).click(), selector)
const bearing = () => inPage(() => document.querySelector('[role=slider]').ariaValueNow)
const changes = () => inPage(() => document.querySelectorAll('.change').length)
const takeBack = () => click('.timeline button')

function mouse(type, x, y) {
  return send('Input.dispatchMouseEvent', { type, x, y, button: 'left', buttons: type === 'mouseReleased' ? 0 : 1, clickCount: 1 })
}

// Returns how long it took to open.
async function openUntouched(year) {
  await visit('/blank')
  const diary = { coast: 'bay', script: [], end: spring(year) * 90, changes: [] }
  await inPage(text => localStorage.setItem('history', text), JSON.stringify(diary))
  return time(`opening year ${year}, untouched`, () => visit('/'))
}

async function circle(x, y, radius, moves) {
  await mouse('mousePressed', x, y)
  for (let k = 0; k < moves; k++) await mouse('mouseMoved', x + Math.sin(k / 5) * radius, y + Math.cos(k / 5) * radius)
  await mouse('mouseReleased', x, y)
}

async function dragInPause() {
  const untouched = await openUntouched(7)
  for (let k = 0; k < 15; k++) await circle(650, 250, 60, 200)
  const dial = await inPage(() => document.querySelector('[role=slider]').getBoundingClientRect().toJSON())
  await circle(dial.x + dial.width / 2, dial.y + dial.height / 2, 40, 900)
  assert.equal(await changes(), 16)
  const asLeft = [await bearing(), await read('.ledger')]

  await click('.tools button:nth-child(5)')
  for (const x of [550, 650]) await circle(x, 200, 0, 0)
  assert.equal(await changes(), 18)
  for (let k = 0; k < 2; k++) assert(await time('Take back', takeBack) < 2000)
  assert(await time('reload after drags in a pause', () => visit('/')) < untouched + 2000)
  assert.deepEqual([await bearing(), await read('.ledger')], asLeft)
  await time('sixteen more', async () => { for (let k = 0; k < 16; k++) await takeBack() })
  assert.equal(await bearing(), '281')
}

async function figuresAtStops() {
  const figures = []
  for (const year of [10, 15, 21]) {
    await time(`stop for year ${year}`, () => inPage(chooseStop, spring(year)))
    figures.push(await read('.ledger'))
  }

  return figures
}

async function dragDuringPlay() {
  const untouched = await openUntouched(21)
  await openUntouched(7)
  await time('opening with a GPU', () => visit('/?gpu'))
  await click('[aria-label=Play]')
  await mouse('mousePressed', 550, 250)
  for (let k = 0; !(await read('.date')).endsWith('year 19'); k++) {
    await mouse('mouseMoved', 700, 250 + Math.sin(k / 5) * 120)
  }

  await mouse('mouseMoved', 550, 400)
  await mouse('mouseReleased', 550, 400)
  assert.equal(await bearing(), '0')
  while (!(await read('.date')).endsWith('year 21')) await sleep(50)
  await click('[aria-label=Pause]')

  const figures = await figuresAtStops()
  assert(await time('reload after a drag during Play', () => visit('/')) < untouched * 3)
  assert.deepEqual(await figuresAtStops(), figures)
}

await dragInPause()
await dragDuringPlay()
process.exit(0)
