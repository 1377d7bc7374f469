// Plays whole games at random, and compares the server with a plain model after every step. The
// model shares no code with it, and lays its letters by walking over squared paper.
import random
import server/scenarios
import ../share/slicing
import ./main { play }
import ./plays { Part }
import ./scenes { Friend, three_friends }

type Square = (Int, Int)

// The strip turns right whenever the square on its right is free.
fn walk(length: Int) -> List<Square> {
  var squares = List<Square>(), x = 0, y = 0, dx = 0, dy = -1
  for _ in 0..length {
    squares.push((x, y))
    if not squares.has((x - dy, y + dx)) { (dx, dy) = (-dy, dx) }
    (x, y) = (x + dx, y + dy)
  }

  squares
}

// The points for a straight run of squares, or none if it isn't a slice.
fn worth(run: [Square], letters: Int, new_from: Int) -> Int? {
  laid = walk(letters)
  places = run.filter_map(square => laid.find(square))
  coils = Set.of(places.map(place => [1, 9, 25].count(start => place >= start)))
  is_slice = places.size == run.size and coils.size > 1 and places.any(place => place >= new_from)
  if is_slice { coils.size } else { none }
}

data Line { seat: Int, letters: Text, points: Int, disputed: List<Part> = [] }
data Model { lines: List<Line> = [], seat_up: Int = 0 }

fn Model.strip(self) -> Text { "RASPBERRY" + @lines.map(line => line.letters).join("") }

fn Model.scores(self) -> List<Int> {
  List.filled_by(3, seat => @lines.filter(line => line.seat == seat).sum(line => line.points))
}

// A run that begins near the end of the strip, where it has a fair chance of being a slice.
fn random_run(edit rng: random.Rng, letters: Int) -> List<Square> {
  (x, y) = walk(letters)[letters - 1 - rng.below(6)]
  (dx, dy) = [(1, 0), (1, 1), (0, 1), (-1, 1), (-1, 0), (-1, -1), (0, -1), (1, -1)][rng.below(8)]
  run = List.filled_by(2 + rng.below(5), i => (x + i * dx, y + i * dy))
  run.filter(square => square.0.abs() <= 4 and square.1.abs() <= 4)
}

fn Model.try_word(edit self, edit rng: random.Rng, friends: [Friend]) {
  seat = if rng.below(8) == 0 { rng.below(3) } else { @seat_up }
  word = "ABCDEFGHIJKLM"[rng.below(6)..][..2 + rng.below(5)]
  laid = @strip().size
  letters = word.first_bytes(49 - laid)
  run = random_run(edit rng, laid + letters.size)
  points = if seat == @seat_up { worth(run, laid + letters.size, laid) } else { none }

  slice = slicing.line(run[0], run[run.size - 1])
  if points is some(scored) {
    friends[seat].add(word, slice)
    @lines.push(Line { seat, letters, points: scored })
    @seat_up = (seat + 1) % 3
  } else {
    expect friends[seat].add(word, slice) fails e and e.kind is :invalid | :forbidden
  }
}

fn Model.try_dispute(edit self, edit rng: random.Rng, friends: [Friend]) {
  (number, part) = (max(0, @lines.size - 1 - rng.below(3)), Part.all[rng.below(2)])
  is_at_end = @lines[number + 1..].all(later => later.letters == "")
  edit line = @lines[number]
  doubter = friends[(line.seat + 1) % 3]
  if line.disputed.has(part) {
    expect doubter.dispute(number, part) fails e and e.kind is :forbidden
    return
  }

  doubter.dispute(number, part)
  line.disputed.push(part)
  if rng.below(3) == 0 { return friends[0].settle(number, part, :stands) }

  friends[0].settle(number, part, :struck)
  line.points = 0
  if part is :word { line.disputed.push(:slice) }
  if part is :word and is_at_end { line.letters = "" }
}

test "a whole game goes as the model says" with scenarios {
  set_time_limit(3m)
  seed = each(0..12)
  play(() => {
    (ann, bo, cy) = three_friends()
    friends = [ann, bo, cy]
    var model = Model {}, rng = random.new(seed)
    while model.strip().size < 49 {
      if model.lines.is_empty() or rng.below(8) > 0 {
        model.try_word(edit rng, friends)
      } else {
        model.try_dispute(edit rng, friends)
      }

      expect friends[0].look().strip == model.strip() and friends[0].scores() == model.scores()
    }

    best = model.scores().max()
    expect friends[0].look().players.map(it => it.has_won) == model.scores().map(it => it == best)
  })
}
