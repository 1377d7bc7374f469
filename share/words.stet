// The words that players add to the strip.
import ./recipe { Tray }

pub const max_word_size = 12

pub type Word = Text
  where 2 <= it.size <= max_word_size and it.bytes.all(letter => letter is 'A'..='Z'),
    "A word is 2 to 12 letters, from A to Z."

// Returns the strip with `letters` added. Any that don't fit on the tray are trimmed off.
pub fn rolled_on(strip: Str, letters: Str, tray: Tray) -> Text {
  require strip.size <= tray.capacity()
  claim result.starts_with(strip) and result.size <= tray.capacity()
  claim if strip.size + letters.size <= tray.capacity() {
    result.bytes == strip.bytes + letters.bytes
  }

  // A word that's too long fills the tray with its first letters.
  claim if letters.bytes.all(letter => letter is 'A'..='Z') {
    result.bytes == strip.bytes + letters.bytes[..min(letters.size, tray.capacity() - strip.size)]
  }

  Text(strip) + letters.first_bytes(tray.capacity() - strip.size)
}

expect rolled_on("RASPBERRY", "TOAST", :taster) == "RASPBERRYTOAST"
expect rolled_on("A".repeat(23), "TOAST", :taster) == "A".repeat(23) + "TO"

test "everyone gets a turn, however long the others' words are" {
  for tray in Tray.all {
    expect 9 + (Int(tray.seats) - 1) * max_word_size < tray.capacity()
  }
}
