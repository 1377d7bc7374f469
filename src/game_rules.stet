// How a saved game may change, whichever mutation changes it. `State.rules` applies each of these.
import ../share/words { rolled_on }
import ./game { Game, max_plays }
import ./plays { Dispute, Entry }

pub fn is_fresh(game: Game, user: Str) -> Bool {
  game.host == user
    and game.awaited == game.players.filter(player => player != user)
    and game.turn is none
    and game.plays.is_empty()
    and game.strip == game.recipe.filling.letters()
}

// The host of a finished game may seat again those who took part in it.
pub fn may_follow(rematch: Game, earlier: Game, time: Moment) -> Bool {
  rematch.host == earlier.host
    and earlier.phase(time) is :finished
    and rematch.players.all(
      player => earlier.players.has(player) and earlier.has_taken_part(player)
    )
}

pub fn may_delete(game: Game, user: Str) -> Bool { game.host == user and not game.has_been_full() }

// The user of a change that a job makes.
pub const the_server = ""

// A game before and after a change, with who made the change and when.
pub data Change { was: Game, now: Game, user: Text, time: Moment }

pub table Rule | wording: Literal {
  players      | "only its players change a game, apart from its clock"
  setup        | "a game keeps its host, its recipe and its starting players"
  lobby        | "only the host starts a game or removes a player"
  seats        | "people seat only themselves, and the seats keep their order"
  start        | "a game starts at its first turn, with two or more players"
  answers      | "only a guest accepts their seat, and only once"
  consent      | "a game doesn't start until everyone has accepted"
  history      | "a turn is never rewritten"
  length       | "a game doesn't grow past its limit of words"
  version      | "no word is written against an older strip"
  in_turn      | "players add their own words, in turn"
  turn_end     | "until its full time, only its player ends a turn"
  deadline     | "a turn runs out just when its time is up"
  slice        | "a slice is a line across the coils with a new letter"
  letters      | "letters never move or change"
  rulings      | "only the host settles a dispute, and only once"
  peeling      | "a word is peeled just when it's struck out at the strip's end"
  disputes     | "a dispute is about another's turn, whose word still counts"
  times        | "turns and words are saved with their true time"
  final        | "a final result never changes"
}

pub fn Change.keeps(self, rule: Rule) -> Bool {
  match rule {
    :players => @is_by_player() or (@user == the_server and @only_runs_out())
    :setup => @keeps_setup()
    :lobby => @leaves_lobby_to_host()
    :seats => @keeps_seats_in_order()
    :start => @starts_fairly()
    :answers => @leaves_answers_to_guests()
    :consent => @now.turn is none or @was.turn is not none or @was.awaited.is_empty()
    :history => @keeps_history()
    :length => @now.plays.size <= max(max_plays, @was.plays.size)
    :version => @uses_current_strip()
    :in_turn => @is_in_turn()
    :turn_end => @ends_turn_fairly()
    :deadline => @keeps_deadline()
    :slice => @has_fair_slice()
    :letters => @keeps_letters()
    :rulings => @leaves_rulings_to_host()
    :peeling => @peels_what_it_should()
    :disputes => @disputes_fairly()
    :times => @tells_true_time()
    :final => not @was.is_final(@time)
  }
}

pub fn Change.keeps_every_rule(self) -> Bool {
  claim result == is_lawful(@was, @now, @user, @time)

  Rule.all.all(rule => @keeps(rule))
}

// Each function that edits a game claims this. It's opaque, so that the proof of `State.rules` uses
// those claims, and doesn't go through every rule again.
pub spec fn is_lawful(was: Game, now: Game, user: Text, time: Moment) -> Bool {
  opaque

  every rule: Rule { Change { was, now, user, time }.keeps(rule) }
}

// All that an outsider can do is sit down.
fn Change.is_by_player(self) -> Bool {
  if @was.players.has(@user) { return true }
  @now.players == @was.players + [@user]
    and @now.invitation == @was.invitation
    and @now.turn is none
}

fn Change.only_runs_out(self) -> Bool {
  @was.is_out_of_time(@time) and @now == Game { ..@was, turn: @now.turn }
}

fn Change.keeps_setup(self) -> Bool {
  @now.recipe == @was.recipe
    and @now.host == @was.host
    and @now.follows == @was.follows
    and (@was.turn is none or (@now.turn is not none and @now.players == @was.players))
}

fn Change.leaves_lobby_to_host(self) -> Bool {
  @user == @was.host
    or (@removes_nobody_else()
      and @now.invitation == @was.invitation
      and (@now.turn is none) == (@was.turn is none))
}

fn Change.removes_nobody_else(self) -> Bool {
  @was.players.all(player => player == @user or @now.players.has(player))
}

pub fn Change.shuts_out_the_removed(self) -> Bool {
  @removes_nobody_else() or @now.invitation != @was.invitation
}

// Either the user takes the last seat, or one player goes and the others keep their order.
fn Change.keeps_seats_in_order(self) -> Bool {
  @now.players == @was.players
    or @now.players == @was.players + [@user]
    or @was.players.any(gone => @now.players == @was.players.filter(player => player != gone))
}

fn Change.starts_fairly(self) -> Bool {
  if @was.turn is not none { return true }
  first = @now.turn else return true
  first.number == 0 and @now.players == @was.players and @now.players.size >= 2
}

// A guest is awaited until they accept or lose their seat, and nobody is asked a second time.
fn Change.leaves_answers_to_guests(self) -> Bool {
  @now.awaited.all(guest => @was.awaited.has(guest))
    and @was.awaited.all(
      guest => @now.awaited.has(guest) or guest == @user or not @now.players.has(guest)
    )
}

// The turn that this change has played, if any.
fn Change.new_entry(self) -> Entry? { @now.plays.get(@was.plays.size)?.entry }

fn Change.keeps_history(self) -> Bool {
  @was.plays.size <= @now.plays.size <= @was.plays.size + 1
    and every i in 0..@was.plays.size { @now.plays[i].entry == @was.plays[i].entry }
}

// A version only tells strips apart if every change of the strip raises it, and nothing else does.
fn Change.uses_current_strip(self) -> Bool {
  step = if @now.strip != @was.strip or @is_peeling() { 1 } else { 0 }
  if @now.strip_version != @was.strip_version + step { return false }
  entry = @new_entry() else return true
  entry.strip_version == @was.strip_version and entry.start == @was.strip.size
}

fn Change.is_in_turn(self) -> Bool {
  entry = @new_entry() else return true
  turn = @was.turn else return false
  entry.player == @user
    and @was.players[turn.number % @was.players.size] == @user
    and @now.turn?.number == turn.number + 1
    and not @was.is_full()
}

fn Change.ends_turn_fairly(self) -> Bool {
  turn = @was.turn else return true
  if @now.turn?.number == turn.number { return true }
  @now.turn?.number == turn.number + 1
    and not @was.is_full()
    and (@was.player_up() == @user or @time >= turn.since + (@was.recipe.clock.limit else 24h))
}

fn Change.keeps_deadline(self) -> Bool {
  if @now.turn?.number == @was.turn?.number { return true }
  has_run_out = @now.turn?.handover == :timeout
  if @was.is_out_of_time(@time) { has_run_out and @new_entry() is none } else { not has_run_out }
}

// These times say when a turn runs out or may be skipped, and when the result is final.
fn Change.tells_true_time(self) -> Bool {
  if @new_entry() is some(entry) and entry.at != @time { return false }
  turn = @now.turn else return true
  restarts = @is_peeling() and not @was.is_out_of_time(@time)
  if @was.turn is some(earlier) and earlier.number == turn.number and not restarts {
    turn == earlier
  } else {
    turn.since == @time
  }
}

fn Change.has_fair_slice(self) -> Bool {
  slice = @new_entry()?.slice else return true
  slice.line.flaw(@now.strip, new_from: @was.strip.size) is none
    and slice.word == slice.line.spell(@now.strip)
}

fn Change.keeps_letters(self) -> Bool {
  if @new_entry() is some(entry) {
    return @now.strip == rolled_on(@was.strip, entry.word, @was.recipe.tray)
  }

  @now.strip == @was.strip
    or any number in 0..@was.plays.size { @strikes_off_end(number) and @cuts_back_to(number) }
}

// Whether this change strikes out a play's word, while no letters follow it on the strip.
fn Change.strikes_off_end(self, number: Int) -> Bool {
  number < @was.plays.size
    and @was.plays[number].word_dispute?.ruling != :struck
    and @now.plays.get(number)?.word_dispute?.ruling == :struck
    and every later in number + 1..@was.plays.size { @was.plays[later].is_peeled }
}

fn Change.is_peeling(self) -> Bool {
  any number in 0..@was.plays.size { @strikes_off_end(number) and @now.plays[number].is_peeled }
}

fn Change.cuts_back_to(self, number: Int) -> Bool {
  @now.strip == @was.strip.first_bytes(@was.plays[number].entry.start)
}

fn Change.peels_what_it_should(self) -> Bool {
  every number in 0..@now.plays.size {
    if @strikes_off_end(number) {
      @now.plays[number].is_peeled and @cuts_back_to(number)
    } else {
      @now.plays[number].is_peeled == (@was.plays.get(number)?.is_peeled else false)
    }
  }
}

// A dispute is only raised against someone else, and nothing about a struck word changes again.
fn Change.disputes_fairly(self) -> Bool {
  every number, play in @was.plays {
    @now.plays.get(number) is some(changed)
      and (play.word_dispute?.ruling != :struck or changed == play)
      and (play.word_dispute is not none or changed.word_dispute?.raised_by != play.entry.player)
      and (play.slice_dispute is not none or changed.slice_dispute?.raised_by != play.entry.player)
  }
}

fn Change.leaves_rulings_to_host(self) -> Bool {
  every i in 0..@now.plays.size {
    @allows(@was.plays.get(i)?.word_dispute, @now.plays[i].word_dispute)
      and @allows(@was.plays.get(i)?.slice_dispute, @now.plays[i].slice_dispute)
  }
}

// A dispute is raised in the user's own name, and is then ruled on once, by the host.
fn Change.allows(self, was: Dispute?, now: Dispute?) -> Bool {
  if now == was { return true }
  raised = was else return now == Dispute { raised_by: @user }
  @user == @was.host and raised.ruling is none and now?.raised_by == raised.raised_by
}
