// Runs on the audio thread, and passes each block of samples to ear.js.
registerProcessor("tap", class extends AudioWorkletProcessor {
  process([[block]]) {
    this.port.postMessage({ first: currentFrame, block: block ?? new Float32Array(128) })
    return true
  }
})
