// What the scenes share: a game with some friends at it, and shorthand for what they do.
import calls { Seen }
import server/scenarios { TestClient, wait }
import ../share/recipe { Recipe, Tray, TurnClock }
import ../share/slicing { Line }
import ../share/words { Word }
import ./absence
import ./account { joined }
import ./disputes
import ./games { GameView }
import ./lobby
import ./plays { Part, Ruling }
import ./turns { Move }

// One person at one game.
pub data Friend { client: TestClient, game_id: Text }

pub fn Friend.look(self) -> GameView { @client.send(Server.games.one(@game_id)) }

pub fn hosting(name: Str, tray: Tray = :teatime, clock: TurnClock = :no_clock) -> Friend {
  hosted_by(joined(name), name, tray, clock)
}

pub fn hosted_by(
  client: TestClient,
  name: Str,
  tray: Tray = :teatime,
  clock: TurnClock = :no_clock,
) -> Friend {
  recipe = Recipe { title: "{name}'s roll", tray, filling: :raspberry, clock }
  Friend { game_id: client.send(Server.lobby.create(recipe)), client }
}

pub fn Friend.seat(self, client: TestClient) -> Friend {
  Friend { game_id: client.send(Server.lobby.sit_down(@look().invitation)), client }
}

pub fn Friend.invite(self, name: Str) -> Friend { @seat(joined(name)) }

// Someone who knows the game's id, but has no seat.
pub fn Friend.stranger(self) -> Friend { Friend { client: joined("Mal"), game_id: @game_id } }

pub fn Friend.start(self) {
  @client.send(Server.lobby.start(@game_id, Seen.of(@look().players.map(player => player.id))))
}

// A game that has just started. Ann is its host and goes first, and then Bo and Cy.
pub fn three_friends(clock: TurnClock = :no_clock) -> (Friend, Friend, Friend) {
  ann = hosting("Ann", clock: clock)
  (bo, cy) = (ann.invite("Bo"), ann.invite("Cy"))
  ann.start()
  (ann, bo, cy)
}

// A word for the turn and the strip as they are now.
pub fn Friend.write(self, word: Word, slice: Line? = none) -> Move {
  game = @look()
  Move { turn_number: game.turn?.number else 0, strip_version: game.strip_version, word, slice }
}

pub fn Friend.add(self, word: Word, slice: Line? = none) {
  @client.send(Server.turns.add_word(@game_id, @write(word, slice)))
}

pub fn Friend.autoplay(self, turn_number: Int, word: Word, slice: Line? = none) {
  @client.send(Server.turns.autoplay(@game_id, Move { ..@write(word, slice), turn_number }))
}

fn Friend.turn_number(self) -> Int { @look().turn?.number else 0 }

pub fn Friend.pass(self) { @client.send(Server.turns.pass(@game_id, @turn_number())) }

pub fn Friend.skip(self) { @client.send(Server.turns.skip(@game_id, @turn_number())) }

pub fn Friend.sit_out(self) { @client.send(Server.absence.sit_out(@game_id)) }
pub fn Friend.come_back(self) { @client.send(Server.absence.come_back(@game_id)) }
pub fn Friend.play_on(self) { @client.send(Server.absence.play_on(@game_id)) }

pub fn Friend.dispute(self, number: Int, part: Part) {
  @client.send(Server.disputes.raise(@game_id, number, part))
}

pub fn Friend.settle(self, number: Int, part: Part, ruling: Ruling) {
  @client.send(Server.disputes.settle(@game_id, number, part, ruling))
}

pub fn Friend.rematch(self) -> Friend {
  Friend { client: @client, game_id: @client.send(Server.lobby.rematch(@game_id)) }
}

// The same person, at the game that `other` is at.
pub fn Friend.beside(self, other: Friend) -> Friend { Friend { ..self, game_id: other.game_id } }

pub fn Friend.accept(self) { @client.send(Server.lobby.accept(@game_id)) }

pub fn Friend.seats(self) -> List<Text> { @look().players.map(player => player.name) }

pub fn Friend.awaited(self) -> List<Text> {
  @look().players.filter(player => player.is_awaited).map(player => player.name)
}

pub fn Friend.sitting_out(self) -> List<Text> {
  @look().players.filter(player => player.is_sitting_out).map(player => player.name)
}

pub fn Friend.time_left(self) -> Duration? {
  (try @look().deadline) - @client.send(Server.games.server_time())
}

pub fn Friend.turn_began(self) -> Moment { @look().turn?.since else panic("the game has started") }

// `moment` is by the server's clock.
pub fn Friend.wait_until(self, moment: Moment) {
  wait(moment - @client.send(Server.games.server_time()))
}

pub fn Friend.winners(self) -> List<Text> {
  @look().players.filter(player => player.has_won).map(player => player.name)
}

pub fn Friend.scores(self) -> List<Int> { @look().players.map(player => player.score) }
pub fn Friend.who_is_up(self) -> Text? { @look().players.first_where(player => player.is_up)?.name }

// Most scenes add TOAST, DOUGH and TEACUPS after the filling, and claim these slices.
//
//     E A C U P S
//     T R R Y T
//     H E R A O
//     G B P S A
//     U O D T S
pub const oar = slicing.line((2, 0), (0, 0))     // It crosses three coils.
pub const be = slicing.line((-1, 1), (-1, 0))    // It stays in one coil.
pub const her = slicing.line((-2, 0), (0, 0))    // It crosses three coils.
pub const he = slicing.line((-2, 0), (-1, 0))    // It crosses two coils.
pub const errs = slicing.line((-2, -2), (1, 1))  // Its four letters cross three coils.

// Ann and Bo have played TOAST and DOUGH on the smallest tray, which has room for six more letters.
pub fn nearly_full(bos_slice: Line) -> (Friend, Friend) {
  ann = hosting("Ann", :taster)
  bo = ann.invite("Bo")
  ann.start()
  ann.add("TOAST")
  bo.add("DOUGH", bos_slice)
  (ann, bo)
}

// Ann, Bo and Cy have each added a word, and have filled the tray.
pub fn three_finished() -> (Friend, Friend, Friend) {
  (ann, bo, cy) = three_friends()
  for friend in [copy ann, copy bo, copy cy, copy ann] { friend.add("MARSHMALLOWS") }
  (ann, bo, cy)
}

// Ann has just offered a rematch of that game, and the three are at the rematch.
pub fn offered_rematch() -> (Friend, Friend, Friend) {
  (ann, bo, cy) = three_finished()
  host = ann.rematch()
  (copy host, bo.beside(host), cy.beside(host))
}
