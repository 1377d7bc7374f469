// A game as it's saved. game_rules.stet says how one may change.
import ../share/recipe { Recipe }
import ./plays { Play }

// How a turn came to its player, or how a pause began.
pub type Handover = start | word | pass | skip | timeout | resume

// Turns are numbered from 0, and go round the players in order. One who is sitting out uses up a
// number too. A pause keeps the number of the last turn, and `since` is when the pause began.
pub data Turn {
  number: Size,
  since: Moment,
  handover: Handover = :start,
  passed_over: Size = 0,  // How many seats lie between the last turn's and this one's.
  is_paused: Bool = false,
  remind_at: Moment? = none,  // It's none once the reminder has been queued.
}

pub const time_to_remind = 1h

pub fn Turn.next(self, handover: Handover, now: Moment, passed_over: Size = 0) -> Turn {
  Turn {
    number: @number + 1 + passed_over,
    since: now,
    handover,
    passed_over,
    remind_at: now + time_to_remind,
  }
}

// The largest tray holds only 56 words, but those that are peeled off stay among a game's plays.
pub const max_plays = 200

pub data Game {
  recipe: Recipe,
  host: Text,
  players: List<Text>,       // Their account ids, in the order that they play.
  invitation: Text,          // Whoever has this code may take a seat.
  follows: Text? = none,     // The id of the game that this is a rematch of.
  awaited: List<Text> = [],  // The guests who have yet to accept their seats in a rematch.
  strip: Text,
  strip_version: Int = 0,  // It goes up whenever the strip changes.
  plays: List<Play> = [],
  turn: Turn? = none,  // It's none until the host starts the game.
  sitting_out: Set<Text> = Set(),
  missed: Set<Text> = Set(),  // Those who missed their last turn, and haven't come back since.
}
  where 1 <= players.size <= recipe.tray.seats
    and Set.of(players).size == players.size
    and players.has(host)
    and awaited.all(guest => guest != host and players.has(guest))
    and strip.size <= recipe.tray.capacity()

pub fn Game.new(recipe: Recipe, host: Str, invitation: Str) -> Game {
  Game { recipe, host, players: [host], invitation, strip: recipe.filling.letters() }
}

// Whether the two agree in all but their strips, plays, turns and absences.
pub spec fn Game.has_setup_of(self, other: Game) -> Bool {
  @recipe == other.recipe
    and @host == other.host
    and @players == other.players
    and @invitation == other.invitation
    and @follows == other.follows
    and @awaited == other.awaited
}

pub fn Game.has_started(self) -> Bool { @turn is not none }
pub fn Game.is_full(self) -> Bool { @strip.size == @recipe.tray.capacity() }

// Whether their seat is being kept until they answer.
pub fn Game.awaits(self, player: Str) -> Bool { not @has_started() and @awaited.has(player) }

// This stays true if the word that filled the tray is peeled off.
pub fn Game.has_been_full(self) -> Bool {
  @is_full()
    or @plays.any(play => play.entry.start + play.entry.word.size >= @recipe.tray.capacity())
}

// A full tray isn't paused, but may be once a peeling reopens it.
pub fn Game.is_paused(self) -> Bool { @turn?.is_paused == true and not @is_full() }

pub fn Game.player_of(self, turn_number: Size) -> Text { @players[turn_number % @players.size] }

// Who was given the latest turn. During a pause, that's whoever had the last one.
pub fn Game.latest_player(self) -> Text? { @player_of((try @turn).number) }

// Whose turn it is. That's nobody's before the start, during a pause, or once the tray is full.
pub fn Game.player_up(self) -> Text? {
  claim (result is none)
    == (@turn is none or @is_paused() or @strip.size == @recipe.tray.capacity())
  claim if result is some(player) { @players.has(player) }
  claim if result is some(player) and @turn?.number == 0 { player == @players[0] }

  if @is_full() or @is_paused() { none } else { @latest_player() }
}

// Ends the present turn, and counts it against its player if they missed it.
pub fn Game.with_turn_ended(self, handover: Handover, now: Moment) -> Game {
  spec is_missed = handover is :skip | :timeout
  claim every anyone: Text {
    result.missed.has(anyone)
      == if @player_up() == anyone { is_missed } else { @missed.has(anyone) }
  }

  claim every anyone: Text {
    result.sitting_out.has(anyone)
      == (@sitting_out.has(anyone)
        or (@player_up() == anyone and is_missed and @missed.has(anyone)))
  }

  player = @player_up() else panic("a turn only ends while someone is up")
  var game = self
  if handover is :skip | :timeout {
    if @missed.has(player) { game.sitting_out.add(player) }
    game.missed.add(player)
  } else {
    game.missed.swap_remove(player)
  }

  Game { ..game, turn: game.next_turn(handover, now) }
}

// The turn of the next player who isn't sitting out, or a pause if there's none but the latest.
pub fn Game.next_turn(self, handover: Handover, now: Moment) -> Turn {
  claim @turn is some(ended) and @is_next_after(ended.number, result)
  claim result.since == now and result.handover == handover
  claim result.is_paused or result.remind_at == now + 1h

  last = @turn else panic("the game has started")
  proof a_round_has_each_player_once(self, last.number)
  for passed_over in 0..@players.size - 1 {
    invariant every number in last.number + 1..last.number + 1 + passed_over {
      @sitting_out.has(@player_of(number))
    }

    if not @sitting_out.has(@player_of(last.number + 1 + passed_over)) {
      return last.next(handover, now, passed_over)
    }
  }

  Turn { ..last, since: now, handover, is_paused: true }
}

// The turn after `ended` goes to the first player round the table who isn't sitting out. If that's
// nobody, or the same player, the game is paused.
pub spec fn Game.is_next_after(self, ended: Size, turn: Turn) -> Bool {
  last = @player_of(ended)
  if every player in @players { player == last or @sitting_out.has(player) } {
    return turn.is_paused and turn.number == ended
  }

  not turn.is_paused
    and ended < turn.number < ended + @players.size
    and @player_of(turn.number) != last
    and not @sitting_out.has(@player_of(turn.number))
    and every number in ended + 1..turn.number { @sitting_out.has(@player_of(number)) }
}

// The turn that `was` had has just ended in this way, and the next one or a pause has begun.
pub spec fn is_next_turn(was: Game, game: Game, handover: Handover, now: Moment) -> Bool {
  was.turn is some(ended)
    and game.turn is some(turn)
    and game.is_next_after(ended.number, turn)
    and turn.since == now
    and turn.handover == handover
    and (turn.is_paused or turn.remind_at == now + 1h)
}

pub spec fn only_ends_turn(was: Game, game: Game, handover: Handover, now: Moment) -> Bool {
  is_next_turn(was, game, handover, now)
    and game == Game { ..was, turn: game.turn, sitting_out: game.sitting_out, missed: game.missed }
}

proof fn a_round_has_each_player_once(game: Game, first: Size) {
  spec seats = game.players.size
  claim every number in first + 1..first + seats {
    game.players[number % seats] != game.player_of(first)
  }

  // This names the turn in the round at which each seat is reached.
  claim every seat, player in game.players {
    game.players[(first + (seat + seats - first % seats) % seats) % seats] == player
  }
}

// The next number is that of whoever sat down next, and after the last player comes the first.
// That's the next turn's unless they're sitting out, which `is_next_after` allows for.
pub proof fn turns_go_round(game: Game, later: Game, seat: Size) {
  require later.players == game.players and later.player_up() is not none
  require game.turn is some(turn) and later.turn is some(next) and next.number == turn.number + 1
  require seat < game.players.size and game.player_up() == game.players[seat]
  claim later.player_up() == game.players[if seat + 1 < game.players.size { seat + 1 } else { 0 }]
}

// When the present turn runs out, if a clock is running.
pub fn Game.deadline(self) -> Moment? {
  claim (result is none) == (@player_up() is none or @recipe.clock is :no_clock)
  claim if result is some(end) and @turn is some(turn) { end == turn.since + @full_time() }

  if @player_up() is none { none } else { (try @turn).since + (try @recipe.clock.limit) }
}

pub fn Game.is_out_of_time(self, now: Moment) -> Bool {
  claim result
    == (@player_up() is not none
      and @recipe.clock is not :no_clock
      and @turn is some(turn)
      and now >= turn.since + @full_time())

  @deadline() is some(end) and now >= end
}

pub fn Game.remind_at(self) -> Moment? {
  if @player_up() is none { none } else { @turn?.remind_at }
}

// How long a turn is its player's alone to end.
pub spec fn Game.full_time(self) -> Duration {
  if @recipe.clock is :three_minutes { 3m } else { 24h }
}

pub fn Game.score(self, player: Str) -> Int {
  claim result == @plays.sum(play => if play.entry.player == player { play.points() } else { 0 })

  @plays.filter(play => play.entry.player == player).sum(play => play.points())
}

pub fn Game.has_word_by(self, player: Str) -> Bool {
  @plays.any(play => play.entry.player == player)
}

// Whether they've done more than hold a seat.
pub fn Game.has_taken_part(self, player: Str) -> Bool { player == @host or @has_word_by(player) }

// Whether no letters follow this play's on the strip.
pub fn Game.ends_with(self, number: Int) -> Bool {
  require 0 <= number < @plays.size
  claim result == every later in number + 1..@plays.size { @plays[later].is_peeled }

  @plays[number + 1..].all(later => later.is_peeled)
}

// Friends who were away when the tray filled have this long to dispute its last words.
const time_to_dispute = 24h

// When the result becomes final, if the tray is full.
pub fn Game.final_at(self) -> Moment? {
  if @has_started() and @is_full() { (try @plays.last()).entry.at + time_to_dispute } else { none }
}

pub fn Game.is_final(self, now: Moment) -> Bool {
  claim result == (@is_played_out() and @plays.last() is some(last) and now >= last.entry.at + 24h)

  @final_at() is some(deadline) and now >= deadline
}

spec fn Game.is_played_out(self) -> Bool {
  @turn is not none and @strip.size == @recipe.tray.capacity()
}

// Whether a dispute that could still cost someone their word or their slice has no ruling.
spec fn Game.has_open_dispute(self) -> Bool {
  any play in @plays {
    (play.word_dispute is not none and play.word_dispute?.ruling is none)
      or (play.slice_dispute is not none
        and play.slice_dispute?.ruling is none
        and play.word_dispute?.ruling != :struck)
  }
}

spec fn Game.is_over(self, now: Moment) -> Bool {
  @is_played_out() and (not @has_open_dispute() or @is_final(now))
}

// A game is `settling` while its tray is full and a dispute waits for the host.
pub type Phase = gathering | rolling | paused | settling | finished

pub fn Game.phase(self, now: Moment) -> Phase {
  claim (result is :gathering) == (@turn is none)
  claim (result is :rolling) == (@player_up() is not none)
  claim (result is :paused) == @is_paused()
  claim (result is :finished) == @is_over(now)

  if not @has_started() { return :gathering }
  if @is_paused() { return :paused }
  if not @is_full() { return :rolling }
  if @awaits_ruling(now) { :settling } else { :finished }
}

pub fn Game.awaits_ruling(self, now: Moment) -> Bool {
  not @is_final(now) and @plays.any(play => play.awaits_ruling(:word) or play.awaits_ruling(:slice))
}

pub fn Game.is_won_by(self, player: Str, now: Moment) -> Bool {
  claim if result {
    every other in @players { @score(other) <= @score(player) }
  }

  // Nobody is told that they've won before the tray is full, or while the host could still rule on
  // an open dispute.
  claim if result { @is_over(now) }

  // In a finished game, only being outscored keeps a player from winning.
  claim if @phase(now) is :finished and not result {
    any other in @players { @score(other) > @score(player) }
  }

  own_score = @score(player)
  @phase(now) is :finished and not @players.any(other => @score(other) > own_score)
}
