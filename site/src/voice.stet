// The narrator's voice and its bell, which tell the table when to look up again.
import browser
import storage
import ./rules/pantry { Snack }

pub port Speaker {
  // Interrupts whatever was being said. An empty line is silence.
  say(line: Str)
  ring()
}

live setting = storage.slot("is_sound_on", true, shows_notice: false)

pub live is_on = @setting.value

pub fn toggle() { @setting.set(not @is_on) }

// Reads a line aloud when it appears or changes. Only the public screens draw this.
pub view Narration(line: Str, rings: Bool = false) {
  task speak {
    restart on line, @is_on

    // Leaving the page pauses a turn, and that shouldn't be announced from someone's pocket.
    if not Window.is_visible() { return }
    if rings and @is_on { Speaker.ring() }
    Speaker.say(if @is_on { without_emoji(line) } else { "" })
  }
}

// A voice would read out each emoji's name, and so say every snack twice.
fn without_emoji(line: Str) -> Text {
  var plain = Text(line)
  for snack in Snack.all { plain = plain.replace("{snack.emoji} ", "") }
  plain
}

pub data BrowserSpeaker {}

// A browser allows sound only after a click, so this is made when the bell first rings.
var audio: AudioContext? = none

pub BrowserSpeaker is Speaker {
  fn say(self, line: Str) {
    if not window.supports("speechSynthesis") { return }
    window.speech_synthesis.cancel()
    if line.is_empty() { return }
    utterance = SpeechSynthesisUtterance(line)
    utterance.lang = "en"
    window.speech_synthesis.speak(utterance)
  }

  fn ring(self) { ring_bell() }
}

fn ring_bell() {
  if @audio is none and window.supports("AudioContext") { @audio = AudioContext() }
  context = @audio else return
  play_note(context, 659.25, context.current_time)
  play_note(context, 880.0, context.current_time + 0.14)
}

fn play_note(context: AudioContext, frequency: F64, start: F64) {
  tone = OscillatorNode(context, frequency: frequency, type: :sine)
  volume = GainNode(context)
  volume.gain.set_value_at_time(0.18, start)
  volume.gain.exponential_ramp_to_value_at_time(0.001, start + 0.8)
  tone.connect(volume)
  volume.connect(context.destination)
  tone.start(start)
  tone.stop(start + 0.8)
}
