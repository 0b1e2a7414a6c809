// Runs in the page before its own script, and records all that reaches the loudspeaker.
window.ear = {
  // Every sample so far, at the rate of the page's context.
  samples: [],

  // As Chromium suspends a context, it sometimes counts a few blocks that it never hands to the tap.
  hasMissedSome: false,

  // The page is handed a context that's already tapped, so not even its first sample is missed.
  // Unless it asks for 44,100 samples a second, it gets 48,000, as it would from most sound cards.
  async open() {
    const taps = { 44_100: await this.makeTap(44_100), 48_000: await this.makeTap(48_000) }
    window.AudioContext = new Proxy(AudioContext, {
      construct: (_, [options]) => this.context = taps[options?.sampleRate ?? 48_000].context,
    })

    const { connect } = AudioNode.prototype
    AudioNode.prototype.connect = function (target, ...rest) {
      if (target === this.context.destination) connect.call(this, taps[this.context.sampleRate])
      return connect.call(this, target, ...rest)
    }

    const { createObjectURL } = URL
    URL.createObjectURL = file => createObjectURL(this.download = file)
  },

  // Its context is suspended, as a browser may leave it until the page resumes it.
  async makeTap(sampleRate) {
    const context = new AudioContext({ sampleRate })
    await context.suspend()
    await context.audioWorklet.addModule("/tap.js")
    const tap = new AudioWorkletNode(context, "tap")
    let next
    tap.port.onmessage = ({ data: { first, block } }) => {
      if (context !== this.context) return
      if (first !== (next ?? first)) this.hasMissedSome = true
      next = first + block.length
      this.samples.push(...block)
    }
    tap.connect(context.destination)
    return tap
  },

  async until(condition) {
    const deadline = performance.now() + 30_000
    while (!condition()) {
      if (performance.now() > deadline) throw new Error(`gave up waiting for ${condition}`)
      await new Promise(resolve => setTimeout(resolve, 10))
    }
  },

  async listen(seconds) {
    const end = (this.context.currentTime + seconds) * this.context.sampleRate
    await this.until(() => this.samples.length >= end)
  },

  // Holds up the page, as slow code would.
  freeze(milliseconds) {
    const end = performance.now() + milliseconds
    while (performance.now() < end);
  },

  timeFreezes() {
    this.freezes = []
    new PerformanceObserver(tasks => this.freezes.push(...tasks.getEntries().map(task => task.duration)))
      .observe({ type: "longtask" })
  },

  // The most milliseconds that the page has been held up for, since this was last asked.
  async longestFreeze() {
    await this.listen(0.25)
    return Math.max(0, ...this.freezes.splice(0))
  },

  // Holds up the audio clock, as a phone call or a change of headphones would.
  async pause(milliseconds) {
    await this.context.suspend()
    await new Promise(resolve => setTimeout(resolve, milliseconds))
    await this.context.resume()
  },

  // The samples of the WAV file that was downloaded, from -1 to 1.
  async downloaded() {
    await this.until(() => this.download)
    return Array.from(new Int16Array(await this.download.arrayBuffer(), 44), level => level / 32_767)
  },
}
