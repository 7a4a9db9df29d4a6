// One sensor's readings, in order of time.
import server/store
import ./network { Liters }

// The value is a meter's running total in liters, or a tank's level in millimeters.
pub data Reading { at: Moment, value: Liters }

pub type Series { pub readonly readings: List<Reading> = [] }
  // No moment has two readings.
  claim every next in 1..@readings.size { @readings[next - 1].at < @readings[next].at }

pub Series is Equal, store.Row

pub fn Series.new() -> Series { Series {} }

pub type Outcome = added | repeated | conflicting

pub fn Series.add(edit self, reading: Reading) -> Outcome {
  // A reading is kept unless it conflicts, is kept only once, and never displaces another.
  claim @readings.has(reading) == (result is not :conflicting)
  claim (result is :added) == (old @readings).all(kept => kept.at != reading.at)
  claim @readings.size == (old @readings).size + if result is :added { 1 } else { 0 }
  claim every kept in old @readings { @readings.has(kept) }

  position = @readings.partition_point(kept => kept.at < reading.at)
  if @readings.get(position) is some(kept) and kept.at == reading.at {
    return if kept.value == reading.value { :repeated } else { :conflicting }
  }

  @readings.insert(position, reading)
  :added
}

// Returns false if there was no reading at that moment.
pub fn Series.remove(edit self, at: Moment) -> Bool {
  // Only the reading at that moment goes.
  claim result == (old @readings).any(kept => kept.at == at)
  claim every kept in old @readings { @readings.has(kept) == (kept.at != at) }
  claim @readings.size == (old @readings).size - if result { 1 } else { 0 }

  position = @readings.find_where(kept => kept.at == at) else return false
  _ = @readings.remove(position)
  true
}
