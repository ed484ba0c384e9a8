// Plays a caller's words through static, in whatever voice the browser has.
import browser
import random

// A browser allows sound only after a click, so this is made when it's first needed.
var audio: AudioContext? = none
var hiss: AudioBufferSourceNode? = none

// Returns false if the browser can't speak.
pub fn play(words: Str) -> Bool {
  hush()
  if not window.supports("speechSynthesis") { return false }
  if window.speech_synthesis.get_voices().is_empty() { return false }

  voice = SpeechSynthesisUtterance(words)
  voice.lang = "en-GB"
  voice.rate = 1.15
  voice.volume = 0.7
  window.speech_synthesis.speak(voice)
  start_hiss(seconds: 1.0 + 0.3 * F64(words.words().count()))
  true
}

pub fn hush() {
  if @hiss is some(source) {
    source.stop()
    window.speech_synthesis.cancel()
  }

  @hiss = none
}

// A browser loads its voices a moment after it's first asked for them.
pub fn load_voices() {
  if window.supports("speechSynthesis") { _ = window.speech_synthesis.get_voices() }
}

fn start_hiss(seconds: F64) {
  if @audio is none { @audio = AudioContext() }
  context = @audio else return
  source = AudioBufferSourceNode(context, buffer: crackle(), loop_value: true)
  telephone_band = BiquadFilterNode(context, type: :bandpass, frequency: 1800, q: 0.7)
  source.connect(telephone_band)
  telephone_band.connect(context.destination)
  source.start()
  source.stop(context.current_time + seconds)
  @hiss = source
}

const sample_rate = 8000
const samples_in_a_burst = 500

// Two seconds of quiet noise, with loud bursts in it.
fn crackle() -> AudioBuffer {
  var rng = random.new(Random.below(1_000_000)), samples = List<F32>()
  for _ in 0..2 * sample_rate / samples_in_a_burst {
    loudness = if rng.chance(0.2) { 0.25 } else { 0.04 }
    for _ in 0..samples_in_a_burst { samples.push(F32((rng.float() * 2.0 - 1.0) * loudness)) }
  }

  buffer = AudioBuffer(length: samples.size, sample_rate: sample_rate)
  buffer.copy_to_channel(Float32Array(samples), 0)
  buffer
}
