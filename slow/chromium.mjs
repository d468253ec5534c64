// Opens the built page in Chromium, for the scripts here to drive and time.
import assert from 'node:assert'
import { spawn } from 'node:child_process'
import fs from 'node:fs'
import http from 'node:http'
import os from 'node:os'
import { setTimeout as sleep } from 'node:timers/promises'

const site = new URL('../site/tmp/site', import.meta.url).pathname
const server = http.createServer((request, response) => {
  const path = site + request.url.replace(/^\/(\?gpu)?$/, '/index.html')
  response.setHeader('content-type', path.endsWith('.js') ? 'text/javascript' : 'text/html')
  response.end(fs.existsSync(path) ? fs.readFileSync(path) : '')
}).listen(0, '127.0.0.1')

const profile = fs.mkdtempSync(`${os.tmpdir()}/ridges`)
const flags = ['--headless', '--remote-debugging-port=0', `--user-data-dir=${profile}`]
flags.push('--enable-unsafe-webgpu', '--use-webgpu-adapter=swiftshader', '--enable-features=Vulkan', '--use-vulkan=swiftshader', '--use-angle=swiftshader')
if (process.env.STET_NO_BROWSER_SANDBOX) flags.push('--no-sandbox')
const chromium = spawn(process.env.CHROME_PATH ?? 'chromium', [...flags, 'about:blank'], { stdio: 'ignore' })
process.on('exit', () => chromium.kill())
setTimeout(() => assert.fail('it took over nine minutes'), 540_000)

await sleep(3000)
const port = fs.readFileSync(`${profile}/DevToolsActivePort`, 'utf8').split('\n')[0]
const targets = await (await fetch(`http://127.0.0.1:${port}/json`)).json()
const socket = new WebSocket(targets.find(target => target.type === 'page').webSocketDebuggerUrl)
await new Promise(resolve => { socket.onopen = resolve })

const answers = []
socket.onmessage = message => {
  const { id, result } = JSON.parse(message.data)
  answers[id]?.(result)
}

export function send(method, params) {
  return new Promise(resolve => socket.send(JSON.stringify({ id: answers.push(resolve) - 1, method, params })))
}

export async function inPage(code, argument) {
  const expression = `(${code})(${JSON.stringify(argument)})`
  const answer = await send('Runtime.evaluate', { expression, returnByValue: true })
  assert(!answer.exceptionDetails, JSON.stringify(answer.exceptionDetails))
  return answer.result.value
}

// Time only passes where there's a GPU, so "/?gpu" has one. It draws nothing, since doing that in
// software would swamp the times.
await send('Page.enable')
await send('Page.addScriptToEvaluateOnNewDocument', {
  source: `if (location.search === '?gpu') GPURenderPassEncoder.prototype.draw = () => {}; else delete Navigator.prototype.gpu`,
})

export async function visit(path) {
  await send('Page.navigate', { url: `http://127.0.0.1:${server.address().port}${path}` })
  await sleep(1000)
}

// Takes a step, and waits for the page to catch up. It has to answer within a second throughout.
export async function time(name, step) {
  const start = Date.now()
  await step()
  for (let isBehind = true; isBehind; await sleep(10)) {
    const asked = Date.now()
    isBehind = await inPage(() => document.querySelector('.catching-up p') !== null)
    assert(Date.now() - asked < 1000, `the page stood still during ${name}`)
  }

  const took = Date.now() - start
  await send('HeapProfiler.collectGarbage')
  const heap = await send('Runtime.getHeapUsage')
  const megabytes = Math.round((heap.usedSize + heap.backingStorageSize) / 1e6)
  console.log(`${name}: ${took} ms, ${megabytes} MB`)
  assert(megabytes < 200)
  return took
}

export function chooseStop(stop) {
  const slider = document.querySelector('input[type=range]')
  slider.value = stop
  slider.dispatchEvent(new Event('input', { bubbles: true }))
}
