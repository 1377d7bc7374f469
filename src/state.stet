// What the server saves, and the rules that it follows. Rows are held in memory, and each change is
// synced to a log on disk before the reply is sent.
import server/members
import server/private_rows { Private }
import server/saved_state
import server/store
import ./game { Game }
import ./game_rules { Change, Rule }
import ./roles { Role }

// A form shows the message that follows each `where`.
pub type UserName = Text
  where not it.is_blank() and it.char_count() <= 100, "Enter a name of up to 100 characters."

// Keeps one account from filling the store. It's over five games a day for five years.
pub const max_games = 10_000

pub data Reminding {}

pub data GameIndexes {
  player: store.Index<Text>,
  invitation: store.Index<Text>,
  follows: store.Index<Text>,
  deadline: store.Due,
  reminder: store.Due<Reminding>,
}

pub GameIndexes is store.Indexes<Text, Private<Game>> {
  fn add_keys(edit self, _id: Text, stored: Private<Game>) {
    spec game = stored.read_for_index(old @player)
    claim every id: Text {
      @player.has(id) == ((old @player).has(id) or game.players.has(id))
    }

    claim every code: Text {
      @invitation.has(code) == ((old @invitation).has(code) or game.invitation == code)
    }

    claim every id: Text {
      @follows.has(id) == ((old @follows).has(id) or game.follows == id)
    }

    for player in stored.read_for_index(@player).players { @player.add(player) }
    @invitation.add_unique(stored.read_for_index(@invitation).invitation)
    if stored.read_for_index(@follows).follows is some(earlier) { @follows.add_unique(earlier) }
    @deadline.add(stored.read_for_index(@deadline).deadline())
    @reminder.add(stored.read_for_index(@reminder).remind_at())
  }
}

pub type State {
  // By user id. Show these to others, and not email addresses.
  pub names: store.Table<Text, UserName> = store.Table(),

  // By user id. Someone with no row gets reminders.
  pub reminder_choices: store.Table<Text, Bool> = store.Table(),

  // By id. Players share a game, so each row's owner is the game's own id.
  pub games: store.Table<Text, Private<Game>, store.InMemory, GameIndexes> = store.Table(),
}

pub fn State.add(edit self, id: Str, take game: Game) {
  claim @holds(id, old game) and @games.differs_only_at(old @games, id)

  @games.insert(id, Private(id, game))
}

pub fn State.save(edit self, id: Str, take game: Game) {
  claim @holds(id, old game) and @games.differs_only_at(old @games, id)

  @games.put(id, Private(id, game))
}

pub fn State.game_count(self, player: Text) -> Int { @games.count_by(it => it.player, player) }

pub fn State.wants_reminders(self, player: Str) -> Bool { @reminder_choices.get(player) else true }

// The game that's saved under an id. Only claims can call this.
pub spec fn State.game_at(self, id: Str) -> Game? {
  (try @games.row(id)).read(private_rows.read_as(id))
}

// Whether this very game is saved under the id.
pub spec fn State.holds(self, id: Str, game: Game) -> Bool {
  @game_at(id) is some(saved) and identical(saved, game)
}

pub State is store.Tables

pub const database = saved_state.Database<State>.new()

// Users sign in with an email address that they've shown is theirs. Their session is in a cookie.
pub const store_options: saved_state.Options = saved_state.Options {
  members: members.Options {
    token_transport: :cookie,
    names: :confirmed_emails,
    // So that an admin who leaves can be removed by another. Any admin can then demote or disable
    // the rest, so say that in your README.
    top_role: Role.admin.rank(),
  },
}

pub State is saved_state.Stored {
  keeps_members = true
  keeps_jobs = true
  staff_role = Role.staff.rank()  // The lowest rank for an export that takes `Staff`.

  // This runs after every change, whichever mutation, job or sign-up made it. If a rule is broken,
  // nothing is saved. Each `proved require` shows that none of them can break that rule.
  fn rules(before: State, after: State, edit tx: saved_state.Tx) {
    // A new table won't compile until it's listed here. Give it a rule, or write `name: _`.
    State { names, reminder_choices, games } = after

    only_own_name = names.all_changes(before.names, (member_id, _, _) => member_id == tx.user_id)
    kept_only_own_name = tx.keeps_rule(
      "only staff can set someone else's name",
      only_own_name or tx.role >= Role.staff.rank(),
    )
    proved require kept_only_own_name

    only_own_choice = reminder_choices.all_changes(
      before.reminder_choices,
      (member_id, _, _) => member_id == tx.user_id,
    )
    kept_only_own_choice = tx.keeps_rule("people choose only their own reminders", only_own_choice)
    proved require kept_only_own_choice

    owned_by_id = games.all_changes(before.games, (id, _, row) => row is none or row?.owner == id)
    kept_owned_by_id = tx.keeps_rule("a game's row is owned by its id", owned_by_id)
    proved require kept_owned_by_id

    comes_and_goes_by_host = games.all_changes(
      before.games,
      (_, old_row, new_row) => match (old_row, new_row) {
        (none, some(added)) => is_fair_addition(before, opened(added), tx)
        (some(removed), none) => game_rules.may_delete(opened(removed), tx.user_id)
        else => true
      },
    )
    kept_by_host = tx.keeps_rule(
      "only its host adds a game, or deletes an unfinished one",
      comes_and_goes_by_host,
    )
    proved require kept_by_host

    is_within_quota =
      games.size() <= before.games.size() or after.game_count(tx.user_id) <= max_games
    kept_quota = tx.keeps_rule("nobody adds a game past their limit of games", is_within_quota)
    proved require kept_quota

    edits_are_lawful = all_edits(before, after, tx, change => change.keeps_every_rule())
    if not edits_are_lawful { name_broken_rules(before, after, edit tx) }
    kept_lawful = tx.keeps_rule("each edit of a game keeps every rule", edits_are_lawful)
    proved require kept_lawful

    // This can't be proved, since a new invitation is random, and only unlikely to be the old one.
    removed_stay_out = all_edits(before, after, tx, change => change.shuts_out_the_removed())
    tx.guard_rule("a removed player's invitation stops working", removed_stay_out)
  }
}

// The log names the first rule that's broken.
fn name_broken_rules(before: State, after: State, edit tx: saved_state.Tx) {
  for rule in Rule.all {
    tx.guard_rule(rule.wording, all_edits(before, after, tx, change => change.keeps(rule)))
  }
}

fn is_fair_addition(before: State, game: Game, tx: saved_state.Tx) -> Bool {
  if not game_rules.is_fresh(game, tx.user_id) { return false }
  id = game.follows else return game.players.size == 1
  before.games.get(id) is some(earlier) and game_rules.may_follow(game, opened(earlier), tx.now)
}

// Returns whether `rule` allows each edit that has been made to a game.
fn all_edits(before: State, after: State, tx: saved_state.Tx, rule: fn(Change) -> Bool) -> Bool {
  after.games.all_changes(before.games, (_, old_row, new_row) => {
    (some(was), some(game)) = (old_row, new_row) else return true
    rule(Change { was: opened(was), game: opened(game), user: tx.user_id, now: tx.now })
  })
}

fn opened(stored: Private<Game>) -> Game {
  stored.read(private_rows.read_as(stored.owner)) else panic("a row's owner can read it")
}
