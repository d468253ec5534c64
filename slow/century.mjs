// Times a hundred years of history on the built page, in Chromium with no GPU, and weighs it.
// It takes two or three minutes:  stet build && node slow/century.mjs
import assert from 'node:assert'
import { spawn } from 'node:child_process'
import fs from 'node:fs'
import http from 'node:http'
import os from 'node:os'
import { setTimeout as sleep } from 'node:timers/promises'

const site = new URL('../site/tmp/site', import.meta.url).pathname
const server = http.createServer((request, response) => {
  const path = site + (request.url === '/' ? '/index.html' : request.url)
  response.setHeader('content-type', path.endsWith('.js') ? 'text/javascript' : 'text/html')
  response.end(fs.existsSync(path) ? fs.readFileSync(path) : '')
}).listen(0, '127.0.0.1')

const profile = fs.mkdtempSync(`${os.tmpdir()}/century`)
const flags = ['--headless', '--remote-debugging-port=0', `--user-data-dir=${profile}`]
if (process.env.STET_NO_BROWSER_SANDBOX) flags.push('--no-sandbox')
const chromium = spawn(process.env.CHROME_PATH ?? 'chromium', [...flags, 'about:blank'], { stdio: 'ignore' })
process.on('exit', () => chromium.kill())
setTimeout(() => assert.fail('it took over nine minutes'), 540_000)

await sleep(3000)
const port = fs.readFileSync(`${profile}/DevToolsActivePort`, 'utf8').split('\n')[0]
const targets = await (await fetch(`http://127.0.0.1:${port}/json`)).json()
const socket = new WebSocket(targets.find(target => target.type === 'page').webSocketDebuggerUrl)
await new Promise(resolve => { socket.onopen = resolve })

const answers = []
socket.onmessage = message => {
  const { id, result } = JSON.parse(message.data)
  answers[id]?.(result)
}

function send(method, params) {
  return new Promise(resolve => socket.send(JSON.stringify({ id: answers.push(resolve) - 1, method, params })))
}

async function inPage(code, argument) {
  const expression = `(${code})(${JSON.stringify(argument)})`
  const answer = await send('Runtime.evaluate', { expression, returnByValue: true })
  assert(!answer.exceptionDetails, JSON.stringify(answer.exceptionDetails))
  return answer.result.value
}

async function visit(path) {
  await send('Page.navigate', { url: `http://127.0.0.1:${server.address().port}${path}` })
  await sleep(1000)
}

// Takes a step, and waits for the page to catch up. It has to answer within a second throughout.
async function time(name, step) {
  const start = Date.now()
  await step()
  for (let isBehind = true; isBehind; await sleep(10)) {
    const asked = Date.now()
    isBehind = await inPage(() => document.querySelector('.catching-up p') !== null)
    assert(Date.now() - asked < 1000, `the page stood still during ${name}`)
  }

  const took = Date.now() - start
  await send('HeapProfiler.collectGarbage')
  const heap = await send('Runtime.getHeapUsage')
  const megabytes = Math.round((heap.usedSize + heap.backingStorageSize) / 1e6)
  console.log(`${name}: ${took} ms, ${megabytes} MB`)
  assert(megabytes < 200)
  return took
}

function chooseStop(stop) {
  const slider = document.querySelector('input[type=range]')
  slider.value = stop
  slider.dispatchEvent(new Event('input', { bubbles: true }))
}

async function checkStops() {
  for (const [stop, year] of [[399, 100], [3, 1], [201, 51], [401, 101], [0, 1], [400, 101]]) {
    assert(await time(`stop ${stop}`, () => inPage(chooseStop, stop)) < 1000)
    assert.match(await inPage(() => document.querySelector('.date').innerText), new RegExp(`year ${year}$`))
  }
}

// Four rivers make the most ridges, and a change at the very start leaves the two coasts least to share.
const rivers = [60, 100, 140].map(x => ({ river: [{ x, y: 118 }, { x, y: 80 }] }))
const deeds = [...rivers, { jetty: [{ x: 80, y: 88 }, { x: 80, y: 68 }] }]
const diary = {
  coast: 'strand',
  script: deeds.map(deed => ({ ticks: 0, deed })),
  end: 400 * 90 + 50,
  changes: deeds.map((_, acts) => ({ from: { ticks: 0, acts }, dropped: [], earlier_end: 0 })),
}

await visit('/blank')
await inPage(text => localStorage.setItem('history', text), JSON.stringify(diary))
await time('reload', () => visit('/'))
await checkStops()
await time('Compare', () => inPage(() => document.querySelector('[role=switch]').click()))
await checkStops()
await time('Take back', () => inPage(() => document.querySelector('.timeline button').click()))
process.exit(0)
