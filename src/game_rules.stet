// How a saved game may change, whichever mutation changes it. `State.rules` applies each of these.
import ../share/words { rolled_on }
import ./game { Game, Turn, max_plays }
import ./plays { Dispute, Entry }

pub fn is_fresh(game: Game, user: Str) -> Bool {
  game.host == user
    and game.awaited == game.players.filter(player => player != user)
    and game.turn is none
    and game.plays.is_empty()
    and game.sitting_out.is_empty()
    and game.missed.is_empty()
    and game.strip == game.recipe.filling.letters()
}

// The host of a finished game may seat again those who took part in it.
pub fn may_follow(rematch: Game, earlier: Game, now: Moment) -> Bool {
  rematch.host == earlier.host
    and earlier.phase(now) is :finished
    and rematch.players.all(
      player => earlier.players.has(player) and earlier.has_taken_part(player)
    )
}

pub fn may_delete(game: Game, user: Str) -> Bool { game.host == user and not game.has_been_full() }

// The user of a change that a job makes.
pub const the_server = ""

// A game as it `was` and as a change leaves it, with who made the change and when.
pub data Change { was: Game, game: Game, user: Text, now: Moment }

pub table Rule | wording: Literal {
  players      | "only its players change a game, apart from its clock and reminders"
  setup        | "a game keeps its host, its recipe and its starting players"
  lobby        | "only the host starts a game or removes a player"
  seats        | "people seat only themselves, and the seats keep their order"
  start        | "a game starts at its first turn, with two or more players"
  answers      | "only a guest accepts their seat, and only once"
  consent      | "a game doesn't start until everyone has accepted"
  history      | "a turn is never rewritten"
  length       | "a game doesn't grow past its limit of words"
  version      | "no word is written against an older strip"
  in_turn      | "players add their own words, in turn"
  turn_end     | "until its full time, only its player ends a turn"
  deadline     | "a turn runs out just when its time is up"
  order        | "turns go round those who aren't sitting out"
  pause        | "nobody gets two turns running without a day's pause"
  absence      | "a player sits out by choice or for two missed turns, and comes back by choice"
  misses       | "just the turns that are missed in a row are counted"
  slice        | "a slice is a line across the coils with a new letter"
  letters      | "letters never move or change"
  rulings      | "only the host settles a dispute, and only once"
  peeling      | "a word is peeled just when it's struck out at the strip's end"
  disputes     | "a dispute is about another's turn, whose word still counts"
  times        | "turns and words are saved with their true time"
  reminder     | "a turn has one reminder"
  final        | "a final result never changes"
}

pub fn Change.keeps(self, rule: Rule) -> Bool {
  match rule {
    :players => @is_by_player() or (@user == the_server and (@only_runs_out() or @only_reminds()))
    :setup => @keeps_setup()
    :lobby => @leaves_lobby_to_host()
    :seats => @keeps_seats_in_order()
    :start => @starts_fairly()
    :answers => @leaves_answers_to_guests()
    :consent => @game.turn is none or @was.turn is not none or @was.awaited.is_empty()
    :history => @keeps_history()
    :length => @game.plays.size <= max(max_plays, @was.plays.size)
    :version => @uses_current_strip()
    :in_turn => @is_in_turn()
    :turn_end => @ends_turn_fairly()
    :deadline => @keeps_deadline()
    :order => @goes_round_in_order()
    :pause => @pauses_between_own_turns()
    :absence => @leaves_absence_to_player()
    :misses => @counts_misses()
    :slice => @has_fair_slice()
    :letters => @keeps_letters()
    :rulings => @leaves_rulings_to_host()
    :peeling => @peels_what_it_should()
    :disputes => @disputes_fairly()
    :times => @tells_true_time()
    :reminder => @reminds_once()
    :final => not @was.is_final(@now)
  }
}

pub fn Change.keeps_every_rule(self) -> Bool {
  claim result == is_lawful(@was, @game, @user, @now)

  Rule.all.all(rule => @keeps(rule))
}

// Each function that edits a game claims this. It's opaque, so that the proof of `State.rules` uses
// those claims, and doesn't go through every rule again.
pub spec fn is_lawful(was: Game, game: Game, user: Text, now: Moment) -> Bool {
  opaque

  every rule: Rule { Change { was, game, user, now }.keeps(rule) }
}

// All that an outsider can do is sit down.
fn Change.is_by_player(self) -> Bool {
  if @was.players.has(@user) { return true }
  @game.players == @was.players + [@user]
    and @game.invitation == @was.invitation
    and @game.turn is none
}

fn Change.only_runs_out(self) -> Bool {
  @was.is_out_of_time(@now)
    and @game
      == Game { ..@was, turn: @game.turn, sitting_out: @game.sitting_out, missed: @game.missed }
}

fn Change.only_reminds(self) -> Bool {
  @was.remind_at() is some(due)
    and @now >= due
    and @game == Game { ..@was, turn: @was.turn.map(turn => Turn { ..turn, remind_at: none }) }
}

fn Change.keeps_setup(self) -> Bool {
  @game.recipe == @was.recipe
    and @game.host == @was.host
    and @game.follows == @was.follows
    and (@was.turn is none or (@game.turn is not none and @game.players == @was.players))
}

fn Change.leaves_lobby_to_host(self) -> Bool {
  @user == @was.host
    or (@removes_nobody_else()
      and @game.invitation == @was.invitation
      and (@game.turn is none) == (@was.turn is none))
}

fn Change.removes_nobody_else(self) -> Bool {
  @was.players.all(player => player == @user or @game.players.has(player))
}

pub fn Change.shuts_out_the_removed(self) -> Bool {
  @removes_nobody_else() or @game.invitation != @was.invitation
}

// Either the user takes the last seat, or one player goes and the others keep their order.
fn Change.keeps_seats_in_order(self) -> Bool {
  @game.players == @was.players
    or @game.players == @was.players + [@user]
    or @was.players.any(gone => @game.players == @was.players.filter(player => player != gone))
}

fn Change.starts_fairly(self) -> Bool {
  if @was.turn is not none { return true }
  first = @game.turn else return true
  first.number == 0
    and not first.is_paused
    and @game.players == @was.players
    and @game.players.size >= 2
}

// A guest is awaited until they accept or lose their seat, and nobody is asked a second time.
fn Change.leaves_answers_to_guests(self) -> Bool {
  @game.awaited.all(guest => @was.awaited.has(guest))
    and @was.awaited.all(
      guest => @game.awaited.has(guest) or guest == @user or not @game.players.has(guest)
    )
}

// The turn that this change has played, if any.
fn Change.new_entry(self) -> Entry? { @game.plays.get(@was.plays.size)?.entry }

fn Change.keeps_history(self) -> Bool {
  @was.plays.size <= @game.plays.size <= @was.plays.size + 1
    and every i in 0..@was.plays.size { @game.plays[i].entry == @was.plays[i].entry }
}

// A version only tells strips apart if every change of the strip raises it, and nothing else does.
fn Change.uses_current_strip(self) -> Bool {
  step = if @game.strip != @was.strip or @is_peeling() { 1 } else { 0 }
  if @game.strip_version != @was.strip_version + step { return false }
  entry = @new_entry() else return true
  entry.strip_version == @was.strip_version and entry.start == @was.strip.size
}

// Whether a turn or a pause begins.
fn Change.moves_on(self) -> Bool {
  @game.turn?.number != @was.turn?.number or @game.turn?.is_paused != @was.turn?.is_paused
}

fn Change.ends_turn_of(self, player: Str) -> Bool { @was.player_up() == player and @moves_on() }

fn Change.is_missed_by(self, player: Str) -> Bool {
  @ends_turn_of(player) and (@user != player or @was.is_out_of_time(@now))
}

fn Change.is_in_turn(self) -> Bool {
  entry = @new_entry() else return true
  entry.player == @user and @ends_turn_of(@user)
}

fn Change.ends_turn_fairly(self) -> Bool {
  turn = @was.turn else return true
  if not @moves_on() or @was.is_paused() { return true }
  not @was.is_full()
    and (@was.player_up() == @user or @now >= turn.since + (@was.recipe.clock.limit else 24h))
}

fn Change.keeps_deadline(self) -> Bool {
  if not @moves_on() { return true }
  has_run_out = @game.turn?.handover == :timeout
  if @was.is_out_of_time(@now) { has_run_out and @new_entry() is none } else { not has_run_out }
}

// Whoever is up isn't sitting out, and a game is only paused while all the others are.
pub fn waits_for_the_right_player(game: Game) -> Bool {
  turn = game.turn else return game.sitting_out.is_empty()
  latest = game.player_of(turn.number)
  if not turn.is_paused { return not game.sitting_out.has(latest) }
  game.players.all(player => player == latest or game.sitting_out.has(player))
}

fn Change.goes_round_in_order(self) -> Bool {
  if waits_for_the_right_player(@was) and not waits_for_the_right_player(@game) { return false }
  (some(last), some(next)) = (@was.turn, @game.turn) else return true

  // A request names its turn by number, so the turn after a pause can't have the last one's.
  if last.is_paused and not next.is_paused and next.number == last.number { return false }
  last.number <= next.number <= last.number + @was.players.size
    and (next.number == last.number or not next.is_paused)
    and every number in last.number + 1..next.number {
      @game.sitting_out.has(@was.player_of(number))
    }
}

fn Change.pauses_between_own_turns(self) -> Bool {
  (some(last), some(next)) = (@was.turn, @game.turn) else return true
  player = @was.player_of(next.number)
  if not @moves_on() or next.is_paused or player != @was.player_of(last.number) { return true }
  last.is_paused and @now >= last.since + 24h and @user == player
}

fn Change.leaves_absence_to_player(self) -> Bool {
  may_choose = @was.has_started() and not @was.is_full()
  @was.players.all(player => {
    if @is_missed_by(player) and @was.missed.has(player) {
      @game.sitting_out.has(player)
    } else {
      @game.sitting_out.has(player) == @was.sitting_out.has(player)
        or (player == @user and may_choose)
    }
  })
}

fn Change.counts_misses(self) -> Bool {
  @game.missed.all(player => @leaves_a_miss(player))
    and @was.players.all(player => @game.missed.has(player) or not @leaves_a_miss(player))
}

fn Change.leaves_a_miss(self, player: Str) -> Bool {
  if @ends_turn_of(player) { return @is_missed_by(player) }
  comes_back = @was.sitting_out.has(player) and not @game.sitting_out.has(player)
  @was.missed.has(player) and not comes_back
}

// These times say when a turn runs out or may be skipped, when a pause has lasted a day, and when
// the result is final.
fn Change.tells_true_time(self) -> Bool {
  if @new_entry() is some(entry) and entry.at != @now { return false }
  turn = @game.turn else return true
  restarts = @is_peeling() and not @was.is_out_of_time(@now) and not @was.is_paused()
  if @was.turn is some(earlier) and not @moves_on() and not restarts {
    turn == Turn { ..earlier, remind_at: turn.remind_at }
  } else {
    turn.since == @now
  }
}

fn Change.reminds_once(self) -> Bool {
  @moves_on()
    or (@was.is_full() and @is_peeling())
    or @game.turn?.remind_at == @was.turn?.remind_at
    or (@user == the_server and @only_reminds())
}

fn Change.has_fair_slice(self) -> Bool {
  slice = @new_entry()?.slice else return true
  slice.line.flaw(@game.strip, new_from: @was.strip.size) is none
    and slice.word == slice.line.spell(@game.strip)
}

fn Change.keeps_letters(self) -> Bool {
  if @new_entry() is some(entry) {
    return @game.strip == rolled_on(@was.strip, entry.word, @was.recipe.tray)
  }

  @game.strip == @was.strip
    or any number in 0..@was.plays.size { @strikes_off_end(number) and @cuts_back_to(number) }
}

// Whether this change strikes out a play's word, while no letters follow it on the strip.
fn Change.strikes_off_end(self, number: Int) -> Bool {
  number < @was.plays.size
    and @was.plays[number].word_dispute?.ruling != :struck
    and @game.plays.get(number)?.word_dispute?.ruling == :struck
    and every later in number + 1..@was.plays.size { @was.plays[later].is_peeled }
}

fn Change.is_peeling(self) -> Bool {
  any number in 0..@was.plays.size { @strikes_off_end(number) and @game.plays[number].is_peeled }
}

fn Change.cuts_back_to(self, number: Int) -> Bool {
  @game.strip == @was.strip.first_bytes(@was.plays[number].entry.start)
}

fn Change.peels_what_it_should(self) -> Bool {
  every number in 0..@game.plays.size {
    if @strikes_off_end(number) {
      @game.plays[number].is_peeled and @cuts_back_to(number)
    } else {
      @game.plays[number].is_peeled == (@was.plays.get(number)?.is_peeled else false)
    }
  }
}

// A dispute is only raised against someone else, and nothing about a struck word changes again.
fn Change.disputes_fairly(self) -> Bool {
  every number, play in @was.plays {
    @game.plays.get(number) is some(changed)
      and (play.word_dispute?.ruling != :struck or changed == play)
      and (play.word_dispute is not none or changed.word_dispute?.raised_by != play.entry.player)
      and (play.slice_dispute is not none or changed.slice_dispute?.raised_by != play.entry.player)
  }
}

fn Change.leaves_rulings_to_host(self) -> Bool {
  every i in 0..@game.plays.size {
    @allows(@was.plays.get(i)?.word_dispute, @game.plays[i].word_dispute)
      and @allows(@was.plays.get(i)?.slice_dispute, @game.plays[i].slice_dispute)
  }
}

// A dispute is raised in the user's own name, and is then ruled on once, by the host.
fn Change.allows(self, was: Dispute?, dispute: Dispute?) -> Bool {
  if dispute == was { return true }
  raised = was else return dispute == Dispute { raised_by: @user }
  @user == @was.host and raised.ruling is none and dispute?.raised_by == raised.raised_by
}
