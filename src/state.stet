// What the server saves, and the rules that it follows. Rows are held in memory, and each change is
// synced to a log on disk before the reply is sent.
import server/members
import server/private_rows { Private }
import server/saved_state
import server/store
import ./game { Game }
import ./game_rules { Change }
import ./roles { Role }

// A form shows the message that follows each `where`.
pub type UserName = Text
  where not it.is_blank() and it.char_count() <= 100, "Enter a name of up to 100 characters."

pub data GameIndexes {
  player: store.Index<Text>,
  invitation: store.Index<Text>,
  follows: store.Index<Text>,
}

pub GameIndexes is store.Indexes<Text, Private<Game>> {
  fn add_keys(edit self, _id: Text, stored: Private<Game>) {
    spec game = stored.read_for_index(old @player)
    claim every id: Text {
      @player.has(id) == ((old @player).has(id) or game.players.has(id))
    }

    claim every code: Text {
      @invitation.has(code) == ((old @invitation).has(code) or game.invitation == code)
    }

    claim every id: Text {
      @follows.has(id) == ((old @follows).has(id) or game.follows == id)
    }

    for player in stored.read_for_index(@player).players { @player.add(player) }
    @invitation.add_unique(stored.read_for_index(@invitation).invitation)
    if stored.read_for_index(@follows).follows is some(earlier) { @follows.add_unique(earlier) }
  }
}

pub type State {
  // By user id. Show these to others, and not email addresses.
  pub names: store.Table<Text, UserName> = store.Table(),

  // By id. Players share a game, so each row's owner is the game's own id.
  pub games: store.Table<Text, Private<Game>, store.InMemory, GameIndexes> = store.Table(),
}

pub fn State.add(edit self, id: Str, take game: Game) { @games.insert(id, Private(id, game)) }
pub fn State.save(edit self, id: Str, take game: Game) { @games.put(id, Private(id, game)) }

// The game that's saved under an id. Only claims can call this.
pub spec fn State.game_at(self, id: Str) -> Game? {
  (try @games.row(id)).read(private_rows.read_as(id))
}

pub State is store.Tables

pub const database = saved_state.Database<State>.new()

// Users sign in with an email address that they've shown is theirs. Their session is in a cookie.
pub const store_options: saved_state.Options = saved_state.Options {
  members: members.Options {
    token_transport: :cookie,
    names: :confirmed_emails,
    // So that an admin who leaves can be removed by another. Any admin can then demote or disable
    // the rest, so say that in your README.
    top_role: Role.admin.rank(),
  },
}

pub State is saved_state.Stored {
  keeps_members = true
  keeps_jobs = true
  staff_role = Role.staff.rank()  // The lowest rank for an export that takes `Staff`.

  // This runs after every change, whichever mutation, job or sign-up made it. If a rule is broken,
  // nothing is saved.
  fn rules(before: State, after: State, edit tx: saved_state.Tx) {
    // A new table won't compile until it's listed here. Give it a rule, or write `name: _`.
    State { names, games } = after

    only_own_name = names.all_changes(before.names, (member_id, _, _) => member_id == tx.user_id)
    tx.guard_rule(
      "only staff can set someone else's name",
      only_own_name or tx.role >= Role.staff.rank(),
    )

    owned_by_id = games.all_changes(before.games, (id, _, row) => row is none or row?.owner == id)
    tx.guard_rule("a game's row is owned by its id", owned_by_id)

    comes_and_goes_by_host = games.all_changes(
      before.games,
      (_, old_row, new_row) => match (old_row, new_row) {
        (none, some(added)) => is_fair_addition(before, opened(added), tx)
        (some(removed), none) => game_rules.may_delete(opened(removed), tx.user_id)
        else => true
      },
    )
    tx.guard_rule("only its host adds a game, or deletes an unfinished one", comes_and_goes_by_host)

    by_players = all_edits(before, after, tx, change => change.is_by_player())
    tx.guard_rule("only its players change a game", by_players)

    setup_is_fixed = all_edits(before, after, tx, change => change.keeps_setup())
    tx.guard_rule("a game keeps its host, its recipe and its starting players", setup_is_fixed)

    host_runs_lobby = all_edits(before, after, tx, change => change.leaves_lobby_to_host())
    tx.guard_rule("only the host starts a game or removes a player", host_runs_lobby)

    seats_keep_order = all_edits(before, after, tx, change => change.keeps_seats_in_order())
    tx.guard_rule("people seat only themselves, and the seats keep their order", seats_keep_order)

    start_is_fair = all_edits(before, after, tx, change => change.starts_fairly())
    tx.guard_rule("a game starts at its first turn, with two or more players", start_is_fair)

    removed_stay_out = all_edits(before, after, tx, change => change.shuts_out_the_removed())
    tx.guard_rule("a removed player's invitation stops working", removed_stay_out)

    history_is_fixed = all_edits(before, after, tx, change => change.keeps_history())
    tx.guard_rule("a turn is never rewritten", history_is_fixed)

    strip_is_current = all_edits(before, after, tx, change => change.uses_current_strip())
    tx.guard_rule("no word is written against an older strip", strip_is_current)

    words_are_in_turn = all_edits(before, after, tx, change => change.is_in_turn())
    tx.guard_rule("players add their own words, in turn", words_are_in_turn)

    turns_end_fairly = all_edits(before, after, tx, change => change.ends_turn_fairly())
    tx.guard_rule("for a day, only its player or the host ends a turn", turns_end_fairly)

    slices_are_fair = all_edits(before, after, tx, change => change.has_fair_slice())
    tx.guard_rule("a slice is a line across the coils with a new letter", slices_are_fair)

    letters_stay = all_edits(before, after, tx, change => change.keeps_letters())
    tx.guard_rule("letters never move or change", letters_stay)

    host_rules = all_edits(before, after, tx, change => change.leaves_rulings_to_host())
    tx.guard_rule("only the host settles a dispute, and only once", host_rules)

    ends_are_peeled = all_edits(before, after, tx, change => change.peels_what_it_should())
    tx.guard_rule("a word is peeled just when it's struck out at the strip's end", ends_are_peeled)

    disputes_are_fair = all_edits(before, after, tx, change => change.disputes_fairly())
    tx.guard_rule("a dispute is about another's turn, whose word still counts", disputes_are_fair)

    times_are_true = all_edits(before, after, tx, change => change.tells_true_time())
    tx.guard_rule("turns and words are saved with their true time", times_are_true)

    result_stands = all_edits(before, after, tx, change => not change.was.is_final(change.time))
    tx.guard_rule("a final result never changes", result_stands)
  }
}

fn is_fair_addition(before: State, game: Game, tx: saved_state.Tx) -> Bool {
  if not game_rules.is_fresh(game, tx.user_id) { return false }
  id = game.follows else return game.players.size == 1
  before.games.get(id) is some(earlier) and game_rules.may_follow(game, opened(earlier), tx.now)
}

// Returns whether `rule` allows each edit that has been made to a game.
fn all_edits(before: State, after: State, tx: saved_state.Tx, rule: fn(Change) -> Bool) -> Bool {
  after.games.all_changes(before.games, (_, old_row, new_row) => {
    (some(was), some(now)) = (old_row, new_row) else return true
    rule(Change { was: opened(was), now: opened(now), user: tx.user_id, time: tx.now })
  })
}

fn opened(stored: Private<Game>) -> Game {
  stored.read(private_rows.read_as(stored.owner)) else panic("a row's owner can read it")
}
