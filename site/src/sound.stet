// Her eyes are on the scale, so each thing that she has to notice has a sound of its own.
import browser
import ./rules/modes { Tone }

pub port Speaker {
  play(tone: Tone)
}

// A browser allows sound only after a key press, so this is made for the first one.
var audio: AudioContext? = none

pub data BrowserSpeaker {}

pub BrowserSpeaker is Speaker {
  fn play(self, tone: Tone) { sound_out(tone) }
}

pub action play(tone: Tone) {
  overlap if running

  // The key is dealt with first, so that a fault in the sound can't undo it.
  await next_draw()
  Speaker.play(tone)
}

// A note that slides from one pitch to another.
data Glide { from_hertz: F64, to_hertz: F64, seconds: F64, volume: F64 }

table glide_for(tone: Tone) -> Glide {
  :done      => Glide { from_hertz: 1100.0, to_hertz: 1100.0, seconds: 0.07, volume: 0.12 }
  :stamped   => Glide { from_hertz: 320.0, to_hertz: 50.0, seconds: 0.4, volume: 0.9 }
  :withdrawn => Glide { from_hertz: 900.0, to_hertz: 300.0, seconds: 0.7, volume: 0.35 }
  :refused   => Glide { from_hertz: 150.0, to_hertz: 140.0, seconds: 0.6, volume: 0.3 }
}

fn sound_out(tone: Tone) {
  if @audio is none and window.supports("AudioContext") { @audio = AudioContext() }
  context = @audio else return
  glide = glide_for(tone)
  (start, end) = (context.current_time, context.current_time + glide.seconds)

  note = OscillatorNode(context, type: if tone is :refused { :sawtooth } else { :triangle })
  note.frequency.set_value_at_time(glide.from_hertz, start)
  note.frequency.exponential_ramp_to_value_at_time(glide.to_hertz, end)
  fade = GainNode(context)
  fade.gain.set_value_at_time(glide.volume, start)
  fade.gain.exponential_ramp_to_value_at_time(0.001, end)
  note.connect(fade)
  fade.connect(context.destination)
  note.start(start)
  note.stop(end)
}
