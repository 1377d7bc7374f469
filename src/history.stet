// What players are shown of the words that have been played.
import ./account
import ./game { Game }
import ./plays { Slice }
import ./state { State }

pub data PlayView {
  key number: Int,
  seat: Int,
  player: Text,
  word: Text,
  start: Int,
  slice: Slice?,
  points: Int,
  is_peeled: Bool,
}

pub fn of(db: State, game: Game) -> List<PlayView> {
  List.filled_by(game.plays.size, number => {
    play = game.plays[number]
    PlayView {
      number,
      seat: game.players.find(play.entry.player) else panic("only players add words"),
      player: account.name_of(db, play.entry.player),
      word: play.entry.word,
      start: play.entry.start,
      slice: play.entry.slice,
      points: play.points(),
      is_peeled: play.is_peeled,
    }
  })
}
