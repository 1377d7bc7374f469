// What a host chooses for a new game.

pub type Title = Text
  where not it.is_blank() and it.char_count() <= 40, "Name the game, in up to 40 characters."

// `radius` is how many letters lie between the middle and an edge. A tray has few enough seats that
// everyone gets a turn, however long the others' words are.
pub table Tray | label: Str | radius: u8 | seats: u8 {
  taster       | "Taster"   | 2          | 2
  teatime      | "Teatime"  | 3          | 4
  party        | "Party"    | 4          | 6
  banquet      | "Banquet"  | 5          | 8
}

pub fn Tray.width(self) -> Int { 2 * Int(@radius) + 1 }
pub fn Tray.capacity(self) -> Int { @width() * @width() }

expect Tray.all.map(tray => (tray.capacity(), Int(tray.seats)))
  == [(25, 2), (49, 4), (81, 6), (121, 8)]

// A filling colors the jam, and its name has just enough letters for the first two coils.
pub table Filling | label: Str {
  raspberry       | "Raspberry"
  blueberry       | "Blueberry"
  marmalade       | "Marmalade"
  chocolate       | "Chocolate"
  pistachio       | "Pistachio"
}

pub fn Filling.letters(self) -> Text { @label.upper_ascii() }

expect Filling.all.all(filling => filling.letters().size == 9)

// `limit` is how long a turn lasts before it runs out by itself.
pub table TurnClock | label: Str  | limit: Duration? {
  no_clock          | "No clock"  | none
  three_minutes     | "3 minutes" | 3m
  one_day           | "A day"     | 24h
}

pub data Recipe { title: Title, tray: Tray, filling: Filling, clock: TurnClock = :no_clock }
