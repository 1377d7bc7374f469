// The mail that tells a player that their turn has lasted an hour.
import error
import json { Json }
import smtp
import server/backend { Tx, User }
import server/jobs
import server/mail
import ./access
import ./account_mail
import ./game { Game, Turn }
import ./game_rules { is_lawful, the_server }
import ./state { State, database }

export query are_on(user: User, db: State) -> Bool { db.wants_reminders(user.id) }

export mutation choose(user: User, edit db: State, is_wanted: Bool) {
  db.reminder_choices.put(user.id, is_wanted)
}

data Reminder { game_id: Text, turn_number: Int, player: Text }
Reminder is Json { is_saved = true }

data Outbox {}

Outbox is jobs.Queue {
  name = "reminders"
  Value = Reminder
}

// A job calls this when a game's reminder is due.
pub fn queue(edit db: State, edit tx: Tx, id: Str) {
  game = access.due_game(db, tx, id)
  (some(player), some(turn)) = (game.player_up(), game.turn) else panic("someone is up")
  db.save(id, after_reminder(game, tx.now))
  Outbox {}.add(edit tx, player, Reminder { game_id: id, turn_number: turn.number, player })
}

fn after_reminder(game: Game, now: Moment) -> Game {
  require game.remind_at() is some(due) and now >= due
  claim result.remind_at() is none and is_lawful(game, result, the_server, now)

  Game { ..game, turn: game.turn.map(turn => Turn { ..turn, remind_at: none }) }
}

// Sends the queued reminders until the server stops.
pub fn send_queued() { Outbox {}.run_calls(database, :one_peer, send) }

// If this fails, it's called again later, and by then the mail may no longer be wanted.
fn send(job: jobs.Job<Reminder>) {
  Reminder { game_id, turn_number, player } = job.value
  title = access.title_to_remind_of(database.state(), player, game_id, turn_number, Clock.now())
    else return
  member = database.members().get(player) else return
  if member.disabled or not database.state().wants_reminders(player) { return }

  // What's wrong with the settings was logged at the start, and trying again wouldn't mend it.
  (mailer, site_url) = account_mail.read_settings() catch _ { return }
  address =
    smtp.Address.parse_international(member.name) else fail jobs.give_up(error.other("bad address"))
  link: Href = "{site_url}/games/{game_id}"
  account_link: Href = "{site_url}/account"
  message = smtp.Mail {
    sender: smtp.Mailbox { name: "", address: mailer.sender },
    to: [smtp.Mailbox { name: "", address }],
    subject: "Your turn in {title}",
    text: "{link}\n\nIt's your turn in {title}. Open that link to play.\n\nTo turn these reminders off, go to {account_link}\n",
  }

  with mail.Transport = mailer.relay {
    jobs.require_sent(mail.try_send(job.idempotency_key, message))
  }
}
