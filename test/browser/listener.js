// Runs before the page does. The page plays into a recording in place of the speakers, and this
// adds the steps that give it a song and measure what it played.
{
  const rate = 48000
  let recording = null

  window.AudioContext = function ({ sampleRate }) {
    return (recording = new OfflineAudioContext(1, sampleRate, sampleRate))
  }

  // Each tone is a tenth of full volume.
  const toneSize = 0.1

  // A second of tones, as a WAV file of floats.
  function wav(tones) {
    const samples = Float32Array.from({ length: rate }, (_, i) =>
      tones.reduce((sum, hertz) => sum + toneSize * Math.sin((2 * Math.PI * hertz * i) / rate), 0),
    )
    const words = (...numbers) => new Uint32Array(numbers)
    const format = words(16, 0x0001_0003, rate, 4 * rate, 0x0020_0004)
    const size = samples.byteLength
    return new File(["RIFF", words(36 + size), "WAVEfmt ", format, "data", words(size), samples], "song.wav")
  }

  // A song stays loading until a step lets its file be read, and then lets it be decoded.
  const held = []
  for (const [owner, method] of [[Blob, "arrayBuffer"], [BaseAudioContext, "decodeAudioData"]]) {
    const real = owner.prototype[method]
    owner.prototype[method] = function (...args) {
      const load = real.apply(this, args)
      return new Promise(resolve => held.push(async () => resolve(await load)))
    }
  }

  async function releaseHeld() {
    for (const release of held.splice(0)) await release()
    await steps.nextFrame()
  }

  Object.assign(steps, {
    async chooseSong(tones) {
      await steps.find("A song")
      const field = document.querySelector("input[type=file]")
      const chosen = new DataTransfer()
      chosen.items.add(wav(tones))
      field.files = chosen.files
      field.dispatchEvent(new Event("change", { bubbles: true }))
      await steps.nextFrame()
    },

    advanceLoading: releaseHeld,

    async finishLoading() {
      while (held.length) await releaseHeld()
    },

    // The decibels by which each tone was changed, and then the level of all that was played.
    // The first half is left out, since the filters are still settling.
    async hear(tones) {
      const played = recording ? (await recording.startRendering()).getChannelData(0) : [0, 0]
      const samples = played.slice(played.length / 2)
      const mean = term => samples.reduce((sum, x, i) => sum + term(x, i), 0) / samples.length
      const decibels = size => (size > 0 ? 20 * Math.log10(size) : null)
      const levels = tones.map(hertz => {
        const part = wave => 2 * mean((x, i) => x * wave((2 * Math.PI * hertz * i) / rate))
        return decibels(Math.hypot(part(Math.sin), part(Math.cos)) / toneSize)
      })
      return [levels, decibels(Math.sqrt(mean(x => x * x)))]
    },
  })
}
