import presence { Frame, Presence, Timing }

pub type Letters = Presence<Text, Text>

// A value's key is its first letter, so "a2" is a new value for "a1".
pub fn key_of(value: Text) -> Text { value.first_bytes(1) }

pub fn show(edit letters: Letters, values: Str, now: Duration) -> Frame<Text, Text> {
  letters.update(values.words().map(value => "{value}"), key_of, now)
}

// Returns a Presence whose values have all finished entering before the time 0.
pub fn settled(values: Str, timing: Timing = Timing { enter: 100ms, exit: 100ms }) -> Letters {
  var letters = Letters.new(timing)
  _ = show(edit letters, values, -24h)
  letters
}

// Writes a frame as "a b+25 c-50". A sign means entering or leaving, it's doubled while the item
// waits to do so, and the number is its progress as a percentage.
pub fn drawn(frame: Frame<Text, Text>) -> Text {
  words = frame.items.map(item => {
    percent = item.progress * 100.0
    match item.phase {
      :waiting_to_enter => "{item.value}++{percent}"
      :entering => "{item.value}+{percent}"
      :shown => "{item.value}"
      :waiting_to_leave => "{item.value}--{percent}"
      :leaving => "{item.value}-{percent}"
    }
  })

  words.join(" ")
}

pub fn exited(frame: Frame<Text, Text>) -> Text {
  frame.exits.map(exit => "{exit.value}@{exit.at.ms()}").join(" ")
}
