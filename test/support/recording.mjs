// Records what the page would send to the loudspeakers, and measures it. Times are in seconds.
const sampleRate = 24_000

// This runs in the page. It swaps the AudioContext for one that renders to memory, and holds that
// one's clock still for each press. So a recording is the same however slow the machine is.
async function recordInPage({ seconds, presses, isDry, secondsPerNode, sampleRate }) {
  const context = new OfflineAudioContext(2, Math.round(seconds * sampleRate), sampleRate)
  const carryOn = context.resume.bind(context)

  // Like a strict browser, this keeps the sound suspended until the page asks for it.
  let state = "suspended"
  Object.defineProperty(context, "state", { get: () => state })
  context.resume = async () => void (state = "running")
  window.AudioContext = function () {
    return context
  }

  // A convolver that has no response gives silence.
  if (isDry) {
    window.ConvolverNode = function () {
      return context.createConvolver()
    }
  }

  // A real clock runs on while the page makes its nodes, so this one jumps ahead for each.
  let now = 0
  Object.defineProperty(context, "currentTime", { get: () => now })
  for (const name of Object.getOwnPropertyNames(window)) {
    if (!/.Node$|^PeriodicWave$|^AudioBuffer$/.test(name)) continue
    window[name] = new Proxy(window[name], {
      construct(Kind, args) {
        now += secondsPerNode
        return new Kind(...args)
      },
    })
  }

  const pressing = presses.map(async ([time, ...names]) => {
    await context.suspend(time)
    now = time
    for (const name of names) {
      await press(name)
      await sleep(20)
    }
    await carryOn()
  })
  const [sound] = await Promise.all([context.startRendering(), ...pressing])
  if (state !== "running") throw new Error("the page never resumed its sound")
  return { ears: [0, 1].map((ear) => sound.getChannelData(ear).join()), readyAt: now }
}

// Each of `presses` is a time, and then the names of the buttons to press at that time.
// A dry recording leaves out the lake's echo, and `secondsPerNode` makes the device a slow one.
// `readyAt` is when the page had dealt with the last press, which is when its picture sets off.
export async function record(browser, seconds, presses, options = {}) {
  const { address = "/", isDry = false, secondsPerNode = 0 } = options
  const plan = { seconds, presses, isDry, secondsPerNode, sampleRate }
  const { ears, readyAt } = await browser.visit(address, recordInPage, plan)
  const [left, right] = ears.map((text) => new Sound(Float32Array.from(text.split(","))))
  return { left, right, readyAt }
}

// What one ear hears. A level of 1 is the most that a loudspeaker can take.
class Sound {
  constructor(samples) {
    if (samples.length === 0) throw new Error("that's outside the recording")
    this.samples = samples
  }

  between(start, end) {
    return new Sound(this.samples.subarray(start * sampleRate, end * sampleRate))
  }

  peak() {
    return this.samples.reduce((peak, sample) => Math.max(peak, Math.abs(sample)), 0)
  }

  // The level of one frequency, by a Fourier sum under a Hann window.
  levelOf(hertz) {
    const count = this.samples.length
    let [real, imaginary] = [0, 0]
    this.samples.forEach((sample, i) => {
      const weighted = sample * (1 - Math.cos((2 * Math.PI * i) / count))
      real += weighted * Math.cos((2 * Math.PI * hertz * i) / sampleRate)
      imaginary += weighted * Math.sin((2 * Math.PI * hertz * i) / sampleRate)
    })
    return (2 * Math.hypot(real, imaginary)) / count
  }
}
