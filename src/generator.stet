// Made-up ground motion, for trying the server without a sensor.
import math { tau }
import random
import tasks
import ./label { Station, Stream }
import ./miniseed
import ./ring { Record }
import ./writer { Writer }

const channels = ["HHZ", "HHN", "HHE"]
const samples_per_second = 100
const seconds_between_tremors = 120

// Adds a record for each channel of each station as every second ends, until it's canceled.
pub fn run(stations: [Station]) {
  var noise = random.new(0), second = Clock.now().seconds(), output = Writer()
  while tasks.sleep(min(Moment.from_seconds(second + 1) - Clock.now(), 1s)) is :woke {
    now = Clock.now().seconds()

    // If the clock is set, this goes on from the new time, as a digitizer would.
    if now > second {
      for station in stations { add_records(edit output, station, now - 1, edit noise) }
    }

    second = now
  }
}

fn add_records(edit output: Writer, station: Station, second: Int, edit noise: random.Rng) {
  for i, channel in channels {
    var samples = List<u8>()
    for sample in 0..samples_per_second {
      elapsed = F64(second.floor_mod(seconds_between_tremors)) + F64(sample) / samples_per_second
      counts = ground_motion(elapsed, F64(i)) + 60 * (noise.float() - 0.5)
      samples.put_be32(u32.wrap(counts.to_int() else panic("the motion is bounded")))
    }

    stream = Stream.of("00", channel, "D") else panic("not a channel")
    start = Moment.from_seconds(second)
    header = miniseed.Header { station, stream, start, samples_per_second, encoding: :int32 }
    if not output.add(Record { station, stream, payload: miniseed.record(header, samples) }) {
      return Log.line("can't generate {station}: too many stations")
    }
  }
}

// The swell of the ocean, and a tremor whose P wave is followed by a stronger, slower S wave.
fn ground_motion(seconds: F64, phase: F64) -> F64 {
  400 * (tau * seconds / 6 + phase).sin()
    + 4000 * fading_wave(seconds - 20, 6, phase)
    + 12_000 * fading_wave(seconds - 28, 2, phase)
}

fn fading_wave(age: F64, hertz: F64, phase: F64) -> F64 {
  if age < 0 { 0 } else { age * (-age / 2).exp() * (tau * hertz * age + phase).sin() }
}
