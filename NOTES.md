# Notes

## Open questions
None.

## Who may do what
- **A visitor** may read how to play, make an account and sign in.
- **Anyone who is signed in** may host a game, or take a seat by an invitation link. The link shows the game's name, tray and players' names, and works until the game starts.
- **A player** sees all of their own games. They may accept their seat in a rematch, leave before the start, add a word or pass on their turn, skip another's turn once it has lasted a day, and dispute another player's word or slice.
- **The host** is the player who made the game. Only they may remove a player before the start, start the game, settle a dispute, call the game off or offer a rematch.
- **Staff and admins** look after accounts. That shows them nobody's games, and gives them no say in one.

## Rules that must always hold
1. Only its players can see a game or change it, apart from someone taking a seat for themselves.
2. A word written against an older strip is refused.
3. Players add words in turn, and nobody adds one in another's name.
4. A slice is a straight, unbroken line of letters that crosses at least two coils, and includes a letter that was added in the same turn.
5. A slice scores exactly one point for each different coil that it crosses. A coil that's crossed twice counts once.
6. Letters never move or change. The strip only grows by a word, or loses the word at its end when that's struck out.
7. A turn that's been played is never rewritten.
8. Only the host settles a dispute, and a ruling is final. Nobody loses points without one.
9. Nobody wins until the tray is full. Then the highest score wins, and a tie is shared.
10. The host, the tray and the filling never change, and once a game starts, nor do its players.
11. A game whose tray has ever filled is never deleted. Once it has been full for a day, the result is final.
12. A game begins with no plays. People seat only themselves, apart from in the rematch of a game that they added a word to, and the seats keep their order.
13. Turns and words are saved with their true time, so that nobody's day is cut short.
14. Until a turn has lasted a day, nobody but its player can end it, not even the host.
15. A game never starts with someone in it unless they made it, took their seat or accepted it. Nobody can accept for another.

## Other rules
- The host chooses a filling, such as RASPBERRY. Its nine letters begin the strip, so that the first player has something to slice.
- The strip leaves the middle to the right, and rolls clockwise.
- A coil is one square ring of the tray, and the middle letter is a coil by itself.
- Trays are 5, 7, 9 or 11 letters wide, and seat up to 2, 4, 6 or 8, so that everyone gets a turn. A game needs two players.
- Players go in the order in which they sat down.
- A word is 2 to 12 letters from A to Z, in either case. It may have been played before. There's no dictionary.
- A word that runs past the end of the tray is trimmed to fit.
- A game takes at most 200 words, counting those peeled off. One that's still not full by then, which takes at least 145 peelings, can't be finished.
- A slice may run across, down or diagonally, in either direction. A line inside one coil is refused, but a word that runs straight into the next coil may be its own slice.
- A player sees their word on the tray, picks a slice, and sends both as one turn.
- Until a turn has lasted a day, the page offers no skip, and the refusal says that a turn has to last a day first.
- Each word and each slice can be disputed once. Play goes on meanwhile, and its points count unless it's struck out.
- The host may raise a dispute and settle it, and may rule on their own words. Every player sees each ruling.
- A struck word's turn scores nothing. The word is peeled off if it's at the end of the strip when the ruling is saved. If another follows it then, it keeps its letters, even if that one is peeled off afterward.
- While a dispute is open, a full tray has no winner. One that's still open when the result becomes final lapses, however late it was raised, and the word stands.
- If the word that filled the tray is peeled off, play goes on with the next player. Any peeling restarts the day that the present turn has lasted.
- Removing a player replaces the invitation link.
- The host may call a game off, even while losing or in another's turn, which deletes it for everyone. Once its tray has filled, a game can't be called off, even if the last word is peeled off.
- A finished game can have one rematch, which keeps seats for the host and everyone who added a word, with the next one going first. The others may come by its link.
- Each guest has to accept a rematch, and it can't start while anyone seated has yet to. The host needn't accept, and may remove those who are awaited.
- Taking a seat by the link counts as accepting, even if the seat was being kept. Looking at the rematch or its link doesn't. Accepting moves no seat, and accepting again changes nothing, even after the start.
- A rematch's page shows every player who is awaited, and a guest's list of games shows that it awaits their answer.
- A guest declines by leaving, and may still leave after accepting, until the start.
- An answer is for one rematch only. If the host calls it off and offers another, everyone is asked again.
- A seat that was saved before guests had to accept counts as accepted.
- Someone who has 10,000 games, finished ones included, can't host another or offer a rematch. They can still be a guest.
- Finished games are kept for ever. Nothing limits how fast someone reads, or what many accounts store between them.
- The league counts the finished games that you played in, so two friends' leagues may differ.
