// Plays pink noise or a song through the filters, so that the owner can hear them on his speakers.
import browser
import widgets/toasts
import ./rules/noise
import ./rules/playback { chain_for, rate }
import ./session

const noise_samples = 4 * 48000

// The name of what's playing.
pub var playing: Text? = none
pub var is_filtered = true

// A browser allows sound only after a click, so this is made when it's first needed.
var audio: AudioContext? = none
var source: AudioBufferSourceNode? = none
var chain_end: AudioNode? = none

task follow_filters {
  run while @playing is not none and not session.is_adjusting
  restart on session.bank, @is_filtered

  connect()
}

pub fn set_filtered(is_wanted: Bool) { @is_filtered = is_wanted }

pub fn play_noise() {
  play_file.stop()
  buffer = AudioBuffer(length: noise_samples, sample_rate: rate.hertz)
  buffer.copy_to_channel(Float32Array(noise.pink(noise_samples)), 0)
  play(buffer, "pink noise")
}

pub action play_file(file: File) {
  restart if running

  buffer = await context().decode_audio_data(await file.array_buffer()) catch _ {
    toasts.show("This browser can't play {Files.name(file)}.", kind: :error)
    return
  }

  play(buffer, Files.name(file))
}

// A song that's still loading is dropped too, or it would start afterward.
pub fn stop() {
  play_file.stop()
  silence()
}

fn silence() {
  if @source.take() is some(node) { node.stop() }
  @playing = none
}

fn context() -> AudioContext {
  found = @audio else AudioContext(sample_rate: rate.hertz)
  @audio = found
  found
}

fn play(buffer: AudioBuffer, name: Str) {
  silence()
  node = AudioBufferSourceNode(context(), buffer: buffer, loop_value: true)
  (@source, @playing) = (node, name)
  connect()
  node.start()
}

// The browser's own shelves ignore Q, so the filters are built from their coefficients. The volume
// cut stays when they're bypassed, since whichever was louder would seem better.
fn connect() {
  start = @source else return
  start.disconnect()
  if @chain_end is some(node) { node.disconnect() }

  chain = chain_for(session.bank)
  var last: AudioNode = GainNode(context(), gain: chain.volume)
  start.connect(last)
  if @is_filtered {
    for terms in chain.stages {
      next = IIRFilterNode(context(), feedforward: terms.feedforward, feedback: terms.feedback)
      last.connect(next)
      last = next
    }
  }

  last.connect(context().destination)
  @chain_end = last
}
