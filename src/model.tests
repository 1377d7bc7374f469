// Plays whole games at random, and compares the server with a plain model after every step. The
// model shares no code with it, and lays its letters by walking over squared paper.
import calls
import random
import server/scenarios { move_clock, wait }
import ../share/recipe { Tray }
import ../share/slicing
import ./account { signed_in }
import ./game { Phase }
import ./games { Errand }
import ./history { Outcome, PlayView }
import ./league
import ./main { play }
import ./plays { Part, Ruling }
import ./scenes { Friend, hosting }
import ./turns { Move }

type Square = (Int, Int)

// The strip turns right whenever the square on its right is free.
fn walk(length: Int) -> List<Square> {
  var squares = List<Square>(), x = 0, y = 0, dx = 0, dy = -1
  for _ in 0..length {
    squares.push((x, y))
    if not squares.has((x - dy, y + dx)) { (dx, dy) = (-dy, dx) }
    (x, y) = (x + dx, y + dy)
  }

  squares
}

// The points for a straight run of squares, or none if it isn't a slice.
fn worth(run: [Square], letters: Int, new_from: Int) -> Int? {
  laid = walk(letters)
  places = run.filter_map(square => laid.find(square))
  coils = Set.of(places.map(place => [1, 9, 25, 49, 81].count(start => place >= start)))
  is_slice = places.size == run.size and coils.size > 1 and places.any(place => place >= new_from)
  if is_slice { coils.size } else { none }
}

// `letters` are those that it has on the strip, and `slice` is what its slice spelled.
data PlayedWord {
  seat: Int,
  letters: Text,
  slice: Text?,
  coils: Int,
  disputes: Map<Part, Outcome> = Map(),
}

fn PlayedWord.points(self) -> Int {
  if @disputes.values().has(:struck) { 0 } else { @coils }
}

// The rarer things that the games on each tray have to include, or they'd test too little.
type Sight =
  | pass
  | skip_by_host
  | skip_by_guest
  | word_during_dispute
  | peel
  | struck_midway
  | reopened
  | lapse
  | timeout
  | second_miss
  | pause_ended
  | played_on

// The host has seat 0. Times are hours since the start.
data Model {
  capacity: Int,
  seats: Int,
  has_clock: Bool,
  words: List<PlayedWord> = [],
  next_seat: Int = 0,  // In a pause, it's the one that had the last turn.
  is_stuck: Bool = false,
  away: List<Int> = [],
  misses: List<Int> = [],  // A seat is here once for each turn in a row that it has missed.
  hour: Int = 0,
  turn_began: Int = 0,
  last_word_at: Int = 0,
  sights: List<Sight> = [],
}

fn Model.strip(self) -> Text { "RASPBERRY" + @words.map(word => word.letters).join("") }
fn Model.is_full(self) -> Bool { @strip().size == @capacity }
fn Model.is_final(self) -> Bool { @is_full() and @hour - @last_word_at >= 24 }
fn Model.is_paused(self) -> Bool { @is_stuck and not @is_full() }
fn Model.is_up(self, seat: Int) -> Bool { seat == @next_seat and not @is_full() and not @is_stuck }
fn Model.has_lasted_a_day(self) -> Bool { @hour - @turn_began >= 24 }

fn Model.outcome(self, word: PlayedWord, part: Part) -> Outcome? {
  outcome = try word.disputes.get(part)
  is_moot = @is_final() or word.disputes.get(:word) == :struck
  if outcome is :open and is_moot { :lapsed } else { outcome }
}

fn Model.has_dispute(self, outcome: Outcome) -> Bool {
  @words.any(word => Part.all.any(part => @outcome(word, part) == outcome))
}

fn Model.phase(self) -> Phase {
  if @is_paused() { return :paused }
  if not @is_full() { :rolling } else if @has_dispute(:open) { :settling } else { :finished }
}

fn Model.scores(self) -> List<Int> {
  List.filled_by(@seats, seat => @words.filter(word => word.seat == seat).sum(it => it.points()))
}

fn Model.has_won(self, seat: Int) -> Bool {
  @phase() is :finished and @scores()[seat] == @scores().max()
}

fn Model.may_skip(self, seat: Int) -> Bool {
  not @has_clock and @is_up(@next_seat) and seat != @next_seat and @has_lasted_a_day()
}

fn Model.may_play_on(self, seat: Int) -> Bool {
  @is_paused() and seat == @next_seat and not @away.has(seat) and @has_lasted_a_day()
}

fn Model.may_dispute(self, seat: Int, word: PlayedWord, part: Part) -> Bool {
  seat != word.seat
    and (part is :word or word.slice is not none)
    and not word.disputes.has(part)
    and word.disputes.get(:word) != :struck
    and not @is_final()
}

fn Model.end_turn(edit self, is_missed: Bool = false) {
  last = @next_seat
  if is_missed { @misses.push(last) } else { @misses.retain(seat => seat != last) }
  if @misses.count(seat => seat == last) == 2 {
    @away.push(last)
    @sights.push(:second_miss)
  }

  next =
    List.filled_by(@seats, i => (last + 1 + i) % @seats).first_where(seat => not @away.has(seat))
  @is_stuck = next is none or next == last
  (@next_seat, @turn_began) = (next else last, @hour)
}

// ## Random steps

// Sends a request, which has to be accepted just if the model allows it. Returns whether it was.
fn attempt(is_allowed: Bool, send: fn() fails calls.CallError) -> Bool {
  if is_allowed { send() } else { expect send() fails e and e.kind is :invalid | :forbidden }
  is_allowed
}

// Usually the seat that's given, and sometimes any.
fn Model.mostly(self, edit rng: random.Rng, seat: Int) -> Int {
  if rng.below(6) == 0 { rng.below(@seats) } else { seat }
}

// A run that begins near the end of the strip, where it has a fair chance of being a slice.
fn random_run(edit rng: random.Rng, letters: Int) -> List<Square> {
  (x, y) = walk(letters)[letters - 1 - rng.below(6)]
  (dx, dy) = [(1, 0), (1, 1), (0, 1), (-1, 1), (-1, 0), (-1, -1), (0, -1), (1, -1)][rng.below(8)]
  var run = List.filled_by(1 + rng.below(8), i => (x + i * dx, y + i * dy))
  if rng.below(2) == 0 { run.reverse() }
  run.filter(square => square.0.abs() <= 5 and square.1.abs() <= 5)
}

fn Model.try_word(edit self, edit rng: random.Rng, friends: [Friend]) {
  seat = @mostly(edit rng, @next_seat)
  word = "ABCDEFGHIJKLMNOPQRSTUVWXYZ"[rng.below(15)..][..2 + rng.below(11)]
  laid = @strip().size
  strip = Text((@strip() + word).first_bytes(@capacity))
  run = random_run(edit rng, strip.size)
  (has_slice, is_stale) = (rng.below(6) > 0, rng.below(10) == 0)
  is_late = rng.below(20) == 0  // It was meant for the same seat's turn in the round before.
  coils = if has_slice { worth(run, strip.size, laid) } else { 0 }

  friend = friends[seat]
  shown = friend.look()
  move = Move {
    turn_number: (shown.turn?.number else 0) - if is_late { @seats } else { 0 },
    strip_version: shown.strip_version - if is_stale { 1 } else { 0 },
    word,
    slice: if has_slice { slicing.line(run[0], run[run.size - 1]) } else { none },
  }

  is_allowed = @is_up(seat) and coils is not none and not is_stale and not is_late
  if not attempt(
    is_allowed,
    () => friend.client.send(Server.turns.add_word(friend.game_id, move)),
  ) {
    return
  }

  places = run.filter_map(square => walk(strip.size).find(square))
  slice = if has_slice { places.map(place => strip[place]).utf8_lossy() } else { none }
  @words.push(PlayedWord { seat, letters: strip[laid..], slice, coils: coils else 0 })
  @last_word_at = @hour
  @end_turn()
  if @has_dispute(:open) { @sights.push(:word_during_dispute) }
}

fn Model.try_pass(edit self, edit rng: random.Rng, friends: [Friend]) {
  seat = @mostly(edit rng, @next_seat)
  if not attempt(@is_up(seat), () => friends[seat].pass()) { return }
  @end_turn()
  @sights.push(:pass)
}

fn Model.try_skip(edit self, edit rng: random.Rng, friends: [Friend]) {
  seat = rng.below(@seats)
  if not attempt(@may_skip(seat), () => friends[seat].skip()) { return }
  @end_turn(is_missed: true)
  @sights.push(if seat == 0 { :skip_by_host } else { :skip_by_guest })
}

fn Model.try_sit_out(edit self, edit rng: random.Rng, friends: [Friend]) {
  seat = rng.below(@seats)
  if not attempt(not @is_full(), () => friends[seat].sit_out()) { return }
  @away.push(seat)
  if @is_up(seat) { @end_turn() }
}

fn Model.try_come_back(edit self, edit rng: random.Rng, friends: [Friend]) {
  seat = @mostly(edit rng, @away.first() else @next_seat)
  if not attempt(not @is_full(), () => friends[seat].come_back()) or not @away.has(seat) { return }
  @away.retain(other => other != seat)
  @misses.retain(other => other != seat)
  if not @is_paused() or seat == @next_seat { return }
  (@is_stuck, @next_seat, @turn_began) = (false, seat, @hour)
  @sights.push(:pause_ended)
}

fn Model.try_play_on(edit self, edit rng: random.Rng, friends: [Friend]) {
  seat = @mostly(edit rng, @next_seat)
  if not attempt(@may_play_on(seat), () => friends[seat].play_on()) { return }
  (@is_stuck, @turn_began) = (false, @hour)
  @sights.push(:played_on)
}

// The hours go by at once, as in an outage, so at most one turn runs out.
fn Model.let_time_pass(edit self, hours: Int) {
  move_clock(1h * hours)
  wait(5s)
  @hour += hours
  if @has_clock and @is_up(@next_seat) and @has_lasted_a_day() {
    @end_turn(is_missed: true)
    @sights.push(:timeout)
  }
}

fn Model.try_dispute(edit self, edit rng: random.Rng, friends: [Friend]) {
  if @words.is_empty() { return }
  (seat, part) = (rng.below(@seats), Part.all[rng.below(2)])
  number = if rng.below(3) == 0 { rng.below(@words.size) } else { @words.size - 1 }
  if attempt(@may_dispute(seat, @words[number], part), () => friends[seat].dispute(number, part)) {
    @words[number].disputes[part] = :open
  }
}

fn Model.try_ruling(edit self, edit rng: random.Rng, friends: [Friend]) {
  if @words.is_empty() { return }
  (seat, part) = (@mostly(edit rng, 0), Part.all[rng.below(2)])
  newest = @words.find_last_where(word => word.disputes.get(part) == :open)
  number = if rng.below(4) > 0 and newest is some(open) { open } else { rng.below(@words.size) }
  ruling: Ruling = if rng.below(3) == 0 { :stands } else { :struck }
  is_allowed = seat == 0 and @outcome(@words[number], part) == :open
  if not attempt(is_allowed, () => friends[seat].settle(number, part, ruling)) { return }

  @words[number].disputes[part] = if ruling is :stands { :stands } else { :struck }
  if part is :slice or ruling is :stands { return }
  if @words[number + 1..].any(later => later.letters != "") { return @sights.push(:struck_midway) }
  @sights.push(if @is_full() { :reopened } else { :peel })
  if not @is_paused() { @turn_began = @hour }
  @words[number].letters = ""
}

fn Model.take_step(edit self, edit rng: random.Rng, friends: [Friend]) {
  // With a clock, time passes more often, or the shortest games would seldom see it run out.
  match rng.below(if @has_clock { 60 } else { 43 }) {
    0..=19 => @try_word(edit rng, friends)
    20..=21 => @try_pass(edit rng, friends)
    22..=23 => @try_skip(edit rng, friends)
    24..=30 => @try_dispute(edit rng, friends)
    31..=36 => @try_ruling(edit rng, friends)
    37 => @try_sit_out(edit rng, friends)
    38..=39 => @try_come_back(edit rng, friends)
    else => {
      @let_time_pass([1, 11, 12, 23, 24, 25][rng.below(6)])
      @try_skip(edit rng, friends)
      @try_play_on(edit rng, friends)
    }
  }
}

// ## What a player is shown

fn Model.check_game(self, friend: Friend, seat: Int) {
  shown = friend.look()
  expect shown.strip == @strip() and shown.phase == @phase()
  expect shown.players.map(it => (it.score, it.is_up, it.has_won, it.is_sitting_out))
    == List.filled_by(@seats, it => (@scores()[it], @is_up(it), @has_won(it), @away.has(it)))
  expect (shown.final_at is not none) == (@is_full() and not @is_final())
  expect friend.time_left().map(left => left.ms().ceil_div(3_600_000))
    == if @has_clock and @is_up(@next_seat) { @turn_began + 24 - @hour } else { none }
  expect shown.may_skip == @may_skip(seat) and shown.may_play_on == @may_play_on(seat)
  expect shown.may_call_off == (seat == 0 and not @is_full() and not @sights.has(:reopened))
  expect shown.plays.size == @words.size
  for number, word in @words { @check_play(shown.plays[number], word, seat) }
}

fn Model.check_play(self, shown: PlayView, word: PlayedWord, seat: Int) {
  expect shown.seat == word.seat and shown.points == word.points()
  expect shown.slice?.word == word.slice and shown.is_peeled == (word.letters == "")
  expect shown.disputes.map(it => (it.part, it.outcome))
    == Part.all.filter_map(part => (part, try @outcome(word, part)))
  expect shown.may_dispute == Part.all.filter(part => @may_dispute(seat, word, part))
}

fn Model.errand(self, seat: Int) -> Errand? {
  if seat == 0 and @has_dispute(:open) { return :settle_dispute }
  if @is_up(seat) { :take_turn } else { none }
}

// Each friend has only this game.
fn Model.check_lists(self, friend: Friend, seat: Int) {
  expect friend.client.send(Server.games.mine()).map(it => (it.phase, it.errand))
    == [(@phase(), @errand(seat))]
  counted = List
    .filled_by(@seats, it => it)
    .filter(it => not @has_clock or @words.any(word => word.seat == it))
  results = counted.map(it => (if @has_won(it) { 1 } else { 0 }, @scores()[it]))
  expect friend.client.send(Server.league.standings()).map(it => (it.wins, it.points))
    == if @phase() is :finished { results.sorted().reversed() } else { [] }
}

// Plays until the result is final, and then tries some more steps, which all have to be refused.
fn play_game(seed: Int, tray: Tray, width: Int, seats: Int, has_clock: Bool) -> List<Sight> {
  host = hosting("host{seed}", tray, if has_clock { :one_day } else { :no_clock })
  var friends = [copy host] + List.filled_by(seats - 1, guest => host.invite("guest{seed}-{guest}"))
  host.start()

  var model = Model { capacity: width * width, seats, has_clock }
  var rng = random.new(seed)
  var late_steps = 0
  var signed_in_at = 0
  while late_steps < 10 {
    // A game with many pauses can outlast a session.
    if model.hour - signed_in_at > 20 * 24 {
      friends = friends[0].seats().map(name => Friend { ..host, client: signed_in(name) })
      signed_in_at = model.hour
    }

    model.take_step(edit rng, friends)
    seat = rng.below(seats)
    model.check_game(friends[seat], seat)
    model.check_lists(friends[seat], seat)
    if model.is_final() { late_steps += 1 }
  }

  if model.has_dispute(:lapsed) { model.sights.push(:lapse) }
  model.sights
}

test "whole games go as the model says, on each tray and with any number of players"
    with scenarios {
  set_time_limit(5m)
  (tray, width, most_seats) =
    each((Tray.taster, 5, 2), (Tray.teatime, 7, 4), (Tray.party, 9, 6), (Tray.banquet, 11, 8))
  play(() => {
    var sights = List<Sight>()
    for round in 0..16 {
      sights += play_game(
        100 * width + round,
        tray,
        width,
        seats: 2 + round % (most_seats - 1),
        has_clock: round >= 12,
      )
    }

    expect Sight.all.filter(sight => not sights.has(sight)) == []
  })
}
