# Notes

## Open questions
None.

## Who may do what
- **A visitor** may read how to play, make an account and sign in.
- **Anyone who is signed in** may host a game, take a seat by an invitation link, and turn their own reminders off or on. The link shows the game's name, tray, clock and players' names, and works until the game starts.
- **A player** sees all of their own games. They may accept their seat in a rematch, leave before the start, add a word or pass on their turn, skip another's turn once it has lasted a day if there's no clock, sit out, come back, and dispute another player's word or slice.
- **The host** is the player who made the game. Only they may remove a player before the start, start the game, settle a dispute, call the game off or offer a rematch.
- **The server itself** ends a turn whose time is up, and mails reminders.
- **Staff and admins** look after accounts. That shows them nobody's games, and gives them no say in one.

## Rules that must always hold
1. Only its players can see a game or change it, apart from someone taking a seat for themselves, and the server ending a turn whose time is up or noting its reminder.
2. A word written against an older strip is refused.
3. Players add words in turn, and nobody adds one in another's name.
4. A slice is a straight, unbroken line of letters that crosses at least two coils, and includes a letter that was added in the same turn.
5. A slice scores exactly one point for each different coil that it crosses. A coil that's crossed twice counts once.
6. Letters never move or change. The strip only grows by a word, or loses the word at its end when that's struck out.
7. A turn that's been played is never rewritten.
8. Only the host settles a dispute, and a ruling is final. Nobody loses points without one.
9. Nobody wins until the tray is full. Then the highest score wins, and a tie is shared.
10. The host, the tray, the filling and the clock never change, and once a game starts, nor do its players.
11. A game whose tray has ever filled is never deleted. Once it has been full for a day, the result is final.
12. A game begins with no plays. People seat only themselves, apart from in the rematch of a game that they added a word to, and the seats keep their order.
13. Turns and words are saved with their true time, so that each turn gets its whole time, and an outage costs a game one turn at most.
14. Until a turn has had its full time, which is a day if there's no clock, nobody but its player can end it, not even the host.
15. A game never starts with someone in it unless they made it, took their seat or accepted it. Nobody can accept for another.
16. With a clock, nobody skips a turn, and once its time is up, a word or a pass is refused.
17. A player sits out only by choice or after two missed turns in a row, and only they can bring themselves back.
18. Nobody gets two turns running, unless the game was paused for a day between them.
19. A word is only played in the turn that its player meant it for, and only once. A page only plays one by itself on the strip that it was written against.
20. With no clock, nothing is played unless its player presses Play.
21. Nobody is sat out, and no ruling is made, by a press that was meant for the turn's form.
22. A word that the form promises to play is played, within the limits that README.md gives.

## Other rules
- The host chooses a filling, such as RASPBERRY. Its nine letters begin the strip, so that the first player has something to slice.
- The strip leaves the middle to the right, and rolls clockwise.
- A coil is one square ring of the tray, and the middle letter is a coil by itself.
- Trays are 5, 7, 9 or 11 letters wide, and seat up to 2, 4, 6 or 8, so that everyone gets a turn. A game needs two players.
- Players go in the order in which they sat down, leaving out those who are sitting out.
- A word is 2 to 12 letters from A to Z, in either case. It may have been played before. There's no dictionary.
- A word that runs past the end of the tray is trimmed to fit.
- A game takes at most 200 words, counting those peeled off. One that's still not full by then, which takes at least 145 peelings, can't be finished. If its tray was once full, it can't be called off either.
- A slice may run across, down or diagonally, in either direction. A line inside one coil is refused, but a word that runs straight into the next coil may be its own slice.
- A player sees their word on the tray, picks a slice, and sends both as one turn.
- The field starts each turn empty. Within a turn, a typed word and its slice come back after a reload, a visit to another screen or a closed tab, with no notice. Each open tab has its own, and signing out erases them.
- A word that arrives after its turn is refused, with or without a clock, even if its player is up again on the same strip. Their page says why.
- With no clock, the page offers no skip until a turn has lasted a day, and the refusal says that a turn has to last a day first.
- Each word and each slice can be disputed once. Play goes on meanwhile, and its points count unless it's struck out.
- The host may raise a dispute and settle it, and may rule on their own words. Every player sees each ruling.
- "It stands" and "Strike it out" both ask first, and name the word or the slice. The answer is for that one, whatever is disputed meanwhile.
- A struck word's turn scores nothing. The word is peeled off if it's at the end of the strip when the ruling is saved. If another follows it then, it keeps its letters, even if that one is peeled off afterward.
- While a dispute is open, a full tray has no winner. One that's still open when the result becomes final lapses, however late it was raised, and the word stands.
- If the word that filled the tray is peeled off, play goes on with the next player, or a pause begins. A peeling restarts the present turn's clock, or the day before it can be skipped, unless its time is already up.
- Removing a player replaces the invitation link.
- The host may call a game off, even while losing or in another's turn, which deletes it for everyone. Once its tray has filled, a game can't be called off, even if the last word is peeled off.
- Offering a rematch doesn't shorten the day for disputes, so a ruling may still change that game's result.
- A finished game can have one rematch, which keeps seats for the host and everyone who added a word, with the next one going first. The others may come by its link.
- Each guest has to accept a rematch, and it can't start while anyone seated has yet to. The host needn't accept, and may remove those who are awaited.
- Taking a seat by the link counts as accepting, even if the seat was being kept. Looking at the rematch or its link doesn't. Accepting moves no seat, and accepting again changes nothing, even after the start.
- A rematch's page shows every player who is awaited, and a guest's list of games shows that it awaits their answer.
- A guest declines by leaving, and may still leave after accepting, until the start.
- An answer is for one rematch only. If the host calls it off and offers another, everyone is asked again.
- A seat that was saved before guests had to accept counts as accepted.
- Someone who has 10,000 games, finished ones included, can't host another or offer a rematch. They can still be a guest.
- Finished games are kept for ever. Nothing limits how fast someone reads, or what many accounts store between them.
- The league counts the finished games that you played in, so two friends' leagues may differ.
- A game with a clock isn't counted for a player who added no word to it, even its host or a winner. Their league still counts it for the others. A word that was struck out counts as added.

### The clock
- The host chooses 3 minutes, a day or no clock, which is the default and what older games have. A rematch keeps it.
- A turn runs out by itself within five seconds after its time. A dispute doesn't stop the clock, and a full tray still has a day for disputes.
- Everyone sees a countdown, and whose time has just run out. The countdown follows the server's time, and is right to a second within ten seconds after a stall, or a change of the device's clock.
- With a clock, the page scrolls to its top when your turn comes. On a 390 by 800 phone, the countdown, the tray, the word's field and Play are then all in view. No other screen is promised a turn without scrolling.

### When time runs short
- When the countdown reaches 0:03 and the form promises a word, its player's page plays it without asking. That's an ordinary turn.
- A page that has yet to learn the server's time plays nothing. One that's hidden still tries.
- The picked slice goes with the word, unless it's half picked or would be refused.
- The page looks once. A word that's finished after 0:03 needs Play, and nothing is sent on top of a word or a pass that's already on its way.
- Playing it closes an open question about passing, or about playing without a slice. With no word to play, the question stays.
- A peeling leaves a typed word in its field with a warning, and drops its slice. The word is neither promised nor played until its player changes its letters or presses a letter on the new tray, which ends the warning. Play still plays it.
- From when the word is sent until a second after the turn's deadline, the game takes no presses, unless that turn's form comes back. Nor does it for a second after the form goes in any other way, with or without a clock.
- Until 0:03, the form promises the word in its field, by name. While it's on its way, "Playing DOUGH…" takes the form's place. The page that played it then says so, until it's left or reloaded, or the player's next turn is over. One that couldn't says why, for 20 seconds.

### Sitting out
- "Sit out" passes the player's turn if they're up. If its time is already up, they still sit out, and the turn has run out.
- A turn is missed if it runs out or is skipped. A word, a pass or coming back clears the count, and "Play on" doesn't. Skips from before there was sitting out don't count.
- Someone who is sitting out keeps their seat and points, and may still win, dispute and, as host, settle. Everyone sees it on the game's page, and they see it in their list of games. It doesn't carry over to a rematch.
- After "I'm back", they play when their seat next comes round. From someone who isn't sitting out it changes nothing, not even their count, and nor does a second "Sit out". Both are refused before the start, and while the tray is full.
- If the next turn would go to nobody, or to whoever had the last one, the game is paused. Nobody is up, and no clock runs, even in a game of two, where sitting out can buy time to think.
- When anyone but that last player comes back, they're up. Once the pause has lasted a day, the last player, if not sitting out, may "Play on" for one more turn. Neither a peeling nor their own coming and going restarts that day.

### Reminders
- When a turn has lasted an hour, its player gets one mail with the game's name and a link to it. Turns from before there were reminders get none.
- The hour counts from when the turn began, so a peeling neither puts that mail off nor brings another. A turn that comes of reopening a full tray begins at the peeling.
- Reminders are on until someone turns them off on their account page. Turning them on again brings none that was left out. A disabled account gets none.
- Play goes on if mail can't be sent. A reminder is tried again for up to three days, but not once its turn is over or its time is up. If the relay's answer is lost, the same mail may come twice.
