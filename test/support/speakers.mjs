// Lets a script listen to what the page sends to the speakers.

// This runs in the page before its own script, and leaves the page's AudioContext in `audio`.
function tap(listen, fftSize, everyMs) {
  const connect = AudioNode.prototype.connect
  AudioNode.prototype.connect = function (target) {
    if (target instanceof AudioDestinationNode) {
      window.audio = this.context
      const ear = connect.call(this, new AnalyserNode(this.context, { fftSize, smoothingTimeConstant: 0 }))
      const samples = new Float32Array(fftSize)
      setInterval(() => {
        ear.getFloatTimeDomainData(samples)
        listen(samples, ear)
      }, everyMs)
    }

    return connect.apply(this, arguments)
  }
}

// A script to give to `load`. It has the page call `listen` with its latest samples and their
// AnalyserNode, every so often. `globals` is the source of any variables that `listen` starts from.
export const tapSpeakers = (listen, { samples, everyMs, globals }) =>
  `${globals}; (${tap})(${listen}, ${samples}, ${everyMs})`
