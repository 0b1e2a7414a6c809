// Runs in the page before its own script, and records all that reaches the loudspeaker.
window.ear = {
  // Every sample so far, at 44,100 a second.
  samples: [],

  // The page is handed a context that's already tapped, so not even its first sample is missed.
  // It's suspended, as a browser may leave it until the page resumes it.
  async open() {
    const context = this.context = new AudioContext({ sampleRate: 44_100 })
    await context.suspend()
    await context.audioWorklet.addModule("/tap.js")
    const tap = new AudioWorkletNode(context, "tap")
    tap.port.onmessage = message => this.samples.push(...message.data)
    tap.connect(context.destination)
    window.AudioContext = new Proxy(AudioContext, { construct: () => context })

    const { connect } = AudioNode.prototype
    AudioNode.prototype.connect = function (target, ...rest) {
      if (target === context.destination) connect.call(this, tap)
      return connect.call(this, target, ...rest)
    }

    const { createObjectURL } = URL
    URL.createObjectURL = file => createObjectURL(this.download = file)
  },

  async until(condition) {
    const deadline = performance.now() + 30_000
    while (!condition()) {
      if (performance.now() > deadline) throw new Error(`gave up waiting for ${condition}`)
      await new Promise(resolve => setTimeout(resolve, 10))
    }
  },

  async listen(seconds) {
    const end = (this.context.currentTime + seconds) * 44_100
    await this.until(() => this.samples.length >= end)
  },

  // Holds up the page, as slow code would.
  freeze(milliseconds) {
    const end = performance.now() + milliseconds
    while (performance.now() < end);
  },

  // Holds up the audio clock, as a phone call or a change of headphones would.
  async pause(milliseconds) {
    await this.context.suspend()
    await new Promise(resolve => setTimeout(resolve, milliseconds))
    await this.context.resume()
  },

  // The samples of the WAV file that was downloaded, from -1 to 1.
  async downloaded() {
    await this.until(() => this.download)
    return Array.from(new Int16Array(await this.download.arrayBuffer(), 44), level => level / 32_767)
  },
}
