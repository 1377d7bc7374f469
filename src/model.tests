// Plays whole games at random, and compares the server with a plain model after every step. The
// model shares no code with it, and lays its letters by walking over squared paper.
import calls
import random
import server/scenarios { wait }
import ../share/recipe { Tray }
import ../share/slicing
import ./game { Phase }
import ./games { Errand }
import ./history { Outcome, PlayView }
import ./league
import ./main { play }
import ./plays { Part, Ruling }
import ./scenes { Friend, hosting }
import ./turns { Move }

type Square = (Int, Int)

// The strip turns right whenever the square on its right is free.
fn walk(length: Int) -> List<Square> {
  var squares = List<Square>(), x = 0, y = 0, dx = 0, dy = -1
  for _ in 0..length {
    squares.push((x, y))
    if not squares.has((x - dy, y + dx)) { (dx, dy) = (-dy, dx) }
    (x, y) = (x + dx, y + dy)
  }

  squares
}

// The points for a straight run of squares, or none if it isn't a slice.
fn worth(run: [Square], letters: Int, new_from: Int) -> Int? {
  laid = walk(letters)
  places = run.filter_map(square => laid.find(square))
  coils = Set.of(places.map(place => [1, 9, 25, 49, 81].count(start => place >= start)))
  is_slice = places.size == run.size and coils.size > 1 and places.any(place => place >= new_from)
  if is_slice { coils.size } else { none }
}

// `letters` are those that it has on the strip, and `slice` is what its slice spelled.
data Line {
  seat: Int,
  letters: Text,
  slice: Text?,
  coils: Int,
  disputes: Map<Part, Outcome> = Map(),
}

fn Line.points(self) -> Int {
  if @disputes.values().has(:struck) { 0 } else { @coils }
}

// The rarer things that the games on each tray have to include, or they'd test too little.
type Sight =
  | pass
  | skip_by_host
  | skip_by_guest
  | word_during_dispute
  | peel
  | struck_midway
  | reopened
  | lapse

// The host has seat 0. Times are hours since the start.
data Model {
  capacity: Int,
  seats: Int,
  lines: List<Line> = [],
  next_seat: Int = 0,
  hour: Int = 0,
  turn_began: Int = 0,
  last_word_at: Int = 0,
  sights: List<Sight> = [],
}

fn Model.strip(self) -> Text { "RASPBERRY" + @lines.map(line => line.letters).join("") }
fn Model.is_full(self) -> Bool { @strip().size == @capacity }
fn Model.is_final(self) -> Bool { @is_full() and @hour - @last_word_at >= 24 }
fn Model.is_up(self, seat: Int) -> Bool { seat == @next_seat and not @is_full() }

fn Model.outcome(self, line: Line, part: Part) -> Outcome? {
  outcome = try line.disputes.get(part)
  is_moot = @is_final() or line.disputes.get(:word) == :struck
  if outcome is :open and is_moot { :lapsed } else { outcome }
}

fn Model.has_dispute(self, outcome: Outcome) -> Bool {
  @lines.any(line => Part.all.any(part => @outcome(line, part) == outcome))
}

fn Model.phase(self) -> Phase {
  if not @is_full() { :rolling } else if @has_dispute(:open) { :settling } else { :finished }
}

fn Model.scores(self) -> List<Int> {
  List.filled_by(@seats, seat => @lines.filter(line => line.seat == seat).sum(it => it.points()))
}

fn Model.has_won(self, seat: Int) -> Bool {
  @phase() is :finished and @scores()[seat] == @scores().max()
}

fn Model.may_skip(self, seat: Int) -> Bool {
  not @is_full() and seat != @next_seat and @hour - @turn_began >= 24
}

fn Model.may_dispute(self, seat: Int, line: Line, part: Part) -> Bool {
  seat != line.seat
    and (part is :word or line.slice is not none)
    and not line.disputes.has(part)
    and line.disputes.get(:word) != :struck
    and not @is_final()
}

fn Model.end_turn(edit self) {
  (@next_seat, @turn_began) = ((@next_seat + 1) % @seats, @hour)
}

// ## Random steps

// Sends a request, which has to be accepted just if the model allows it. Returns whether it was.
fn attempt(is_allowed: Bool, send: fn() fails calls.CallError) -> Bool {
  if is_allowed { send() } else { expect send() fails e and e.kind is :invalid | :forbidden }
  is_allowed
}

// Usually the seat that's given, and sometimes any.
fn Model.mostly(self, edit rng: random.Rng, seat: Int) -> Int {
  if rng.below(6) == 0 { rng.below(@seats) } else { seat }
}

// A run that begins near the end of the strip, where it has a fair chance of being a slice.
fn random_run(edit rng: random.Rng, letters: Int) -> List<Square> {
  (x, y) = walk(letters)[letters - 1 - rng.below(6)]
  (dx, dy) = [(1, 0), (1, 1), (0, 1), (-1, 1), (-1, 0), (-1, -1), (0, -1), (1, -1)][rng.below(8)]
  var run = List.filled_by(1 + rng.below(8), i => (x + i * dx, y + i * dy))
  if rng.below(2) == 0 { run.reverse() }
  run.filter(square => square.0.abs() <= 5 and square.1.abs() <= 5)
}

fn Model.try_word(edit self, edit rng: random.Rng, friends: [Friend]) {
  seat = @mostly(edit rng, @next_seat)
  word = "ABCDEFGHIJKLMNOPQRSTUVWXYZ"[rng.below(15)..][..2 + rng.below(11)]
  laid = @strip().size
  strip = Text((@strip() + word).first_bytes(@capacity))
  run = random_run(edit rng, strip.size)
  (has_slice, is_stale) = (rng.below(6) > 0, rng.below(10) == 0)
  coils = if has_slice { worth(run, strip.size, laid) } else { 0 }

  friend = friends[seat]
  move = Move {
    strip_version: friend.look().strip_version - if is_stale { 1 } else { 0 },
    word,
    slice: if has_slice { slicing.line(run[0], run[run.size - 1]) } else { none },
  }

  is_allowed = @is_up(seat) and coils is not none and not is_stale
  if not attempt(
    is_allowed,
    () => friend.client.send(Server.turns.add_word(friend.game_id, move)),
  ) {
    return
  }

  places = run.filter_map(square => walk(strip.size).find(square))
  slice = if has_slice { places.map(place => strip[place]).utf8_lossy() } else { none }
  @lines.push(Line { seat, letters: strip[laid..], slice, coils: coils else 0 })
  @last_word_at = @hour
  @end_turn()
  if @has_dispute(:open) { @sights.push(:word_during_dispute) }
}

fn Model.try_pass(edit self, edit rng: random.Rng, friends: [Friend]) {
  seat = @mostly(edit rng, @next_seat)
  if not attempt(@is_up(seat), () => friends[seat].pass()) { return }
  @end_turn()
  @sights.push(:pass)
}

fn Model.try_skip(edit self, edit rng: random.Rng, friends: [Friend]) {
  seat = rng.below(@seats)
  if not attempt(@may_skip(seat), () => friends[seat].skip()) { return }
  @end_turn()
  @sights.push(if seat == 0 { :skip_by_host } else { :skip_by_guest })
}

fn Model.try_dispute(edit self, edit rng: random.Rng, friends: [Friend]) {
  if @lines.is_empty() { return }
  (seat, part) = (rng.below(@seats), Part.all[rng.below(2)])
  number = if rng.below(3) == 0 { rng.below(@lines.size) } else { @lines.size - 1 }
  if attempt(@may_dispute(seat, @lines[number], part), () => friends[seat].dispute(number, part)) {
    @lines[number].disputes[part] = :open
  }
}

fn Model.try_ruling(edit self, edit rng: random.Rng, friends: [Friend]) {
  if @lines.is_empty() { return }
  (seat, part) = (@mostly(edit rng, 0), Part.all[rng.below(2)])
  newest = @lines.find_last_where(line => line.disputes.get(part) == :open)
  number = if rng.below(4) > 0 and newest is some(open) { open } else { rng.below(@lines.size) }
  ruling: Ruling = if rng.below(3) == 0 { :stands } else { :struck }
  is_allowed = seat == 0 and @outcome(@lines[number], part) == :open
  if not attempt(is_allowed, () => friends[seat].settle(number, part, ruling)) { return }

  @lines[number].disputes[part] = if ruling is :stands { :stands } else { :struck }
  if part is :slice or ruling is :stands { return }
  if @lines[number + 1..].any(later => later.letters != "") { return @sights.push(:struck_midway) }
  @sights.push(if @is_full() { :reopened } else { :peel })
  @lines[number].letters = ""
  @turn_began = @hour
}

fn Model.take_step(edit self, edit rng: random.Rng, friends: [Friend]) {
  match rng.below(40) {
    0..=19 => @try_word(edit rng, friends)
    20..=21 => @try_pass(edit rng, friends)
    22..=23 => @try_skip(edit rng, friends)
    24..=30 => @try_dispute(edit rng, friends)
    31..=36 => @try_ruling(edit rng, friends)
    else => {
      hours = [1, 11, 12, 23, 24, 25][rng.below(6)]
      wait(1h * hours, jumps: 1)
      @hour += hours
      @try_skip(edit rng, friends)
    }
  }
}

// ## What a player is shown

fn Model.check_game(self, friend: Friend, seat: Int) {
  shown = friend.look()
  expect shown.strip == @strip() and shown.phase == @phase()
  expect shown.players.map(it => (it.score, it.is_up, it.has_won))
    == List.filled_by(@seats, it => (@scores()[it], @is_up(it), @has_won(it)))
  expect (shown.final_at is not none) == (@is_full() and not @is_final())
  expect shown.may_skip == @may_skip(seat)
  expect shown.may_call_off == (seat == 0 and not @is_full() and not @sights.has(:reopened))
  expect shown.plays.size == @lines.size
  for number, line in @lines { @check_play(shown.plays[number], line, seat) }
}

fn Model.check_play(self, shown: PlayView, line: Line, seat: Int) {
  expect shown.seat == line.seat and shown.points == line.points()
  expect shown.slice?.word == line.slice and shown.is_peeled == (line.letters == "")
  expect shown.disputes.map(it => (it.part, it.outcome))
    == Part.all.filter_map(part => (part, try @outcome(line, part)))
  expect shown.may_dispute == Part.all.filter(part => @may_dispute(seat, line, part))
}

fn Model.errand(self, seat: Int) -> Errand? {
  if seat == 0 and @has_dispute(:open) { return :settle_dispute }
  if @is_up(seat) { :take_turn } else { none }
}

// Each friend has only this game.
fn Model.check_lists(self, friend: Friend, seat: Int) {
  expect friend.client.send(Server.games.mine()).map(it => (it.phase, it.errand))
    == [(@phase(), @errand(seat))]
  results = List.filled_by(@seats, it => (if @has_won(it) { 1 } else { 0 }, @scores()[it]))
  expect friend.client.send(Server.league.standings()).map(it => (it.wins, it.points))
    == if @phase() is :finished { results.sorted().reversed() } else { [] }
}

// Plays until the result is final, and then tries some more steps, which all have to be refused.
fn play_game(seed: Int, tray: Tray, width: Int, seats: Int) -> List<Sight> {
  host = hosting("host{seed}", tray)
  friends = [copy host] + List.filled_by(seats - 1, guest => host.invite("guest{seed}-{guest}"))
  host.start()

  var model = Model { capacity: width * width, seats }, rng = random.new(seed), late_steps = 0
  while late_steps < 10 {
    model.take_step(edit rng, friends)
    seat = rng.below(seats)
    model.check_game(friends[seat], seat)
    model.check_lists(friends[seat], seat)
    if model.is_final() { late_steps += 1 }
  }

  if model.has_dispute(:lapsed) { model.sights.push(:lapse) }
  model.sights
}

test "whole games go as the model says, on each tray and with any number of players"
    with scenarios {
  set_time_limit(5m)
  (tray, width, most_seats) =
    each((Tray.taster, 5, 2), (Tray.teatime, 7, 4), (Tray.party, 9, 6), (Tray.banquet, 11, 8))
  play(() => {
    var sights = List<Sight>()
    for round in 0..12 {
      sights += play_game(100 * width + round, tray, width, seats: 2 + round % (most_seats - 1))
    }

    expect Sight.all.filter(sight => not sights.has(sight)) == []
  })
}
