// What the scenes share: a game with some friends at it, and shorthand for what they do.
import calls { Seen }
import server/scenarios { TestClient }
import ../share/recipe { Recipe, Tray }
import ./account { joined }
import ./games { GameView }
import ./lobby

// One person at one game.
pub data Friend { client: TestClient, game_id: Text }

pub fn Friend.look(self) -> GameView { @client.send(Server.games.one(@game_id)) }

pub fn hosting(name: Str, tray: Tray = :teatime) -> Friend {
  client = joined(name)
  recipe = Recipe { title: "{name}'s roll", tray, filling: :raspberry }
  Friend { game_id: client.send(Server.lobby.create(recipe)), client }
}

pub fn Friend.seat(self, client: TestClient) -> Friend {
  Friend { game_id: client.send(Server.lobby.sit_down(@look().invitation)), client }
}

pub fn Friend.invite(self, name: Str) -> Friend { @seat(joined(name)) }

// Someone who knows the game's id, but has no seat.
pub fn Friend.stranger(self) -> Friend { Friend { client: joined("Mal"), game_id: @game_id } }

pub fn Friend.start(self) {
  @client.send(Server.lobby.start(@game_id, Seen.of(@look().players.map(player => player.id))))
}
