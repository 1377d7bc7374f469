# Notes

## Open questions
None.

## Rules that must always hold
1. Only its players can see a game or change it, apart from someone taking a seat by its link, and the server ending a turn whose time is up or noting its reminder. Staff and admins see nobody's games, and have no say in one.
2. Players add words in turn, and nobody adds one in another's name.
3. A word is played only once, only in the turn that its player meant it for, and only on the strip that it was written against. Any other is refused, and their page says why. Pressing Play counts as writing it against the strip on the screen.
4. A slice is a straight, unbroken line of letters that crosses at least two coils, and includes a letter that was added in the same turn. It scores exactly one point for each different coil.
5. Letters never move or change, and a turn that's been played is never rewritten. The strip only grows by a word, or loses the word at its end when that's struck out.
6. Only the host settles a dispute, and a ruling is final. Nobody loses points without one.
7. Nobody wins until the tray is full. Then the highest score wins, and a tie is shared.
8. A game whose tray has ever filled is never deleted. Once it has been full for a day, the result is final.
9. The host, the tray, the filling and the clock never change, and once a game starts, nor do its players.
10. A game begins with no plays, and never starts with someone in it unless they made it, took their seat or accepted it. People seat only themselves, apart from in the rematch of a game that they added a word to. Nobody accepts for another, and the seats keep their order.
11. Turns and words are saved with their true time, so that each turn gets its whole time, and an outage costs a game one turn at most.
12. Until a turn has had its full time, nobody but its player can end it, not even the host. With no clock, that's a day, and another player may then skip it. With a clock, it can then only run out, so a word, a pass or a skip is refused.
13. A player sits out only by choice or after two missed turns in a row, and only they can bring themselves back.
14. Nobody gets two turns running, unless the game was paused for a day between them.
15. A word that the form promises to play is played, within the limits that README.md gives. With no clock, nothing is played unless its player presses Play.
16. Nobody is sat out, and no ruling is made, by a press that was meant for the turn's form.

## Other rules

### Making a game
- A visitor may only read how to play, make an account and sign in. Anyone who is signed in may make a game, and is its host.
- Trays are 5, 7, 9 or 11 letters wide, and seat up to 2, 4, 6 or 8, so that everyone gets a turn. Every filling has nine letters. A game has no clock unless its host chooses one.
- An invitation link shows the game's name, tray, clock and players, and works until the start. A guest may leave until then.
- The host may call a game off at any time before its tray has filled, which deletes it for everyone.
- Someone who has 10,000 games, finished ones included, can't host another or offer a rematch, but can still be a guest.
- Finished games are kept for ever. Nothing limits how fast someone reads, or what many accounts store between them.

### A turn
- Players go in the order in which they sat down, and may pass.
- The strip leaves the middle to the right, and rolls clockwise. A coil is one square ring of the tray, and the middle letter is a coil by itself.
- A word is 2 to 12 letters from A to Z, in either case, and may have been played before. One that runs past the end of the tray is trimmed to fit.
- A slice may run across, down or diagonally, in either direction. A word that runs straight into the next coil may be its own slice. A word and its slice are sent together.
- The field starts each turn empty. Within a turn, a typed word and its slice come back after a reload, a visit to another screen or a closed tab, with no notice. Each game and each open tab has its own, and signing out erases them.
- A peeling leaves a typed word in its field with a warning, and drops its slice. Changing its letters, or a press or a drag on the tray, ends the warning.
- For a second after the form goes, the game takes no presses. If it went for a word that was sent at 0:03, that lasts until a second after the deadline, unless that turn's form comes back.
- The page offers a skip only once it's allowed, and the refusal of an earlier one says that a turn has to last a day first.
- A game that isn't full after its 200 words, which takes at least 145 peelings, can't be finished.

### Disputes and results
- Each word and each slice can be disputed once. Play and the clock go on meanwhile, and its points count unless it's struck out.
- The host may raise a dispute and settle it, and may rule on their own words. Every player sees each ruling.
- "It stands" and "Strike it out" both ask first, and name the word or the slice. The answer is for that one, whatever is disputed meanwhile.
- A struck word's turn scores nothing. If another word follows it when the ruling is saved, it keeps its letters, even if that one is peeled off afterward.
- A peeling restarts the present turn's clock, or the day before it can be skipped, unless its time is already up. If it reopens a full tray, play goes on with the next player, or a pause begins.
- Until the result is final, a dispute holds back the winner and a ruling may change it, even once a rematch has begun. A dispute that's still open then lapses, however late it was raised, and the word stands.
- The league counts the finished games that you played in, so two friends' leagues may differ.
- A game with a clock isn't counted for a player who added no word to it, even its host or a winner, though their league counts it for the others. A word that was struck out counts as added.

### Rematches
- A finished game's host may offer one rematch, with the same tray, filling and clock. It keeps seats for the host and everyone who added a word, with the next one going first. The others may come by its link.
- It can't start until every guest has accepted. The host needn't accept, and may remove a guest who hasn't. Its page shows who is awaited, and a guest's list of games shows that it awaits their answer.
- Taking a seat by the link counts as accepting, but looking at the rematch or its link doesn't. Accepting again changes nothing, even after the start.
- A guest declines by leaving, and may still leave after accepting, until the start.
- An answer is for one rematch only. If the host calls it off and offers another, everyone is asked again.

### The clock
- A turn runs out by itself within five seconds after its time. No clock runs while the tray is full.
- Everyone sees a countdown, and whose time has just run out. It follows the server's time, and is right to a second within ten seconds after a stall, or a change of the device's clock.
- The page scrolls to its top when your timed turn comes. On a 390 by 800 phone, the countdown, the tray, the word's field and Play are then all in view.
- Until 0:03, the form names the word that it will play, if there is one. The picked slice goes with it, unless that's half picked or would be refused.
- The page looks once, so a word that's finished after 0:03 needs Play. It sends nothing on top of a word or a pass that's on its way, or before it has learned the server's time. A hidden page still tries.
- Sending the word closes an open question about passing, or about playing without a slice. With no word to play, the question stays.
- While the word is on its way, "Playing DOUGH…" takes the form's place. The page that played it then says so, until it's left or reloaded, or the player's next turn is over. One that couldn't says why, for 20 seconds.

### Sitting out
- "Sit out" passes the player's turn if they're up. If its time is already up, they still sit out, and the turn has run out.
- A turn is missed if it runs out or is skipped. A word, a pass or coming back clears the count, and "Play on" doesn't.
- Someone who is sitting out keeps their seat and points, and may still win, dispute and, as host, settle. Everyone sees it on the game's page, and they see it in their list of games. It doesn't carry over to a rematch.
- After "I'm back", they play when their seat next comes round. From someone who isn't sitting out it changes nothing, not even their count, and nor does a second "Sit out". Both are refused before the start, and while the tray is full.
- If the next turn would go to nobody, or to whoever had the last one, the game is paused, even if it has just two players. Nobody is up, and no clock runs.
- When anyone but that last player comes back, they're up. Once the pause has lasted a day, the last player, if not sitting out, may "Play on" for one more turn. Neither a peeling nor their own coming and going restarts that day.

### Reminders
- When a turn has lasted an hour, its player gets one mail with the game's name and a link to it.
- A peeling neither puts that mail off nor brings another. A turn that comes of reopening a full tray begins at the peeling.
- Reminders are on until someone turns them off on their account page. Turning them on again brings none that was left out. A disabled account gets none.
- Play goes on if mail can't be sent. A reminder is tried again for up to three days, but not once its turn is over or its time is up. If the relay's answer is lost, the same mail may come twice.
