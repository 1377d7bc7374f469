# Reviews

## 2027-01-08, of e77b21d

### What I tried
- **The built server, with Chromium and the real clock,** through a proxy that delays or cuts the connection: a word played at 0:03, with and without a slice, after a reload, after Back and after a peeling; a steady second's delay each way; stalls of 3 to 8 seconds; and a phone with eight players and the longest names.
- **Scenes:** a page that misses a round and is then reloaded, left or reopened; an erased word; a second tab, and a second game; a hidden page; a restart in mid-turn; and a peeling, a dispute or "Sit out" that races the word at 0:03. No word was played twice, or played by itself in another turn.
- **Direct calls:** a stranger, bad words and slices, ten words racing for one turn, 200 words, reopening a finished game, and a list of nearly 10,000 games (0.12 s). I found no bug in the server.

Each case below has the seats Ann, Bo and Cy, the 7 by 7 tray with RASPBERRY and a 3-minute clock, unless it says otherwise. Ann has just added TOAST, and Bo's page has been open since his turn began. Times count from then.

### Bugs, worst first
**1. A short stall, nearly a minute before the deadline, loses the typed word and the turn.**
- Input: Bo types DOUGH, picks HER, and does nothing more. From 2:00 to 2:05, everything that the server sends him is held up, and is then delivered. No connection is broken, and the network is perfect before and after.
- Right answer: at 2:59 DOUGH has been played, and Bo has 3 points. His page is open, in view and connected, which is all that the ticket, README.md and How to play ask for.
- What it did: his countdown ran five seconds slow for the rest of the turn, with no warning. At 2:59 it showed 0:06, and the form said "If time runs short, DOUGH will be played." At 3:06 the strip was still RASPBERRYTOAST, and the page said "Bo's time ran out."
- Seen in Chromium, twice, and also with stalls from 2:00 to 2:04 and from 1:59 to 2:07. The word was played with a stall from 2:00 to 2:03, or from 1:40 to 1:45. One `:late_reply` in a scene doesn't show it.

**2. A word that was played for someone is also reported as perhaps not saved.**
- Input: Bo types dough and reloads the page, or opens How to play and presses Back. The word is put back in its field, and he does nothing more.
- Right answer: DOUGH is played, and the page says just that, as it does without the reload.
- What it did: it played DOUGH and said so, but also showed "This page has changed, and your text may not have been saved. You had typed: “dough”". That notice was still there in his next turn, where on a phone it covered the links at the foot.
- Seen in Chromium and in a scene. It didn't appear if he picked a slice after the reload, or pressed Play.

### For the owner to decide
I saw each of these. They may be meant, but could hurt a player.
- **Should a word typed before a peeling be played unasked?** Bo types DOUGH and picks HER, and TOAST is peeled off. His form says both "Look again before you play" and that DOUGH will be played. It then is, in other cells and for no points. NOTES.md allows that, but SPEC.md and rule 2 refuse a word that was written against an older strip. If he was reading How to play during the peeling, he gets no warning at all.
- **Should a late Play use up the next turn?** Bo presses Play at 2:50 while offline. His time runs out, Cy and Ann pass, and he's back at 3:03. DOUGH is then played as his next turn. A late Pass, or a late word from 0:03, is refused, and rule 16 reads as if this would be too.
- **Should a reload keep a word whose slice has been picked?** Bo types DOUGH, picks HER, and reloads, or opens How to play and presses Back. The field is then empty, and a notice quotes the word. Unless he types it again, he misses the turn. With no slice picked, the word is put back.
- **Should the countdown survive a change of the device's clock?** With the page's clock set back ten seconds at 2:10, the countdown showed 0:16 at 2:55, and the word and the turn were lost as in bug 1.
- **May a host undo a win once they've offered a rematch?** On the smallest tray, Bo fills it and wins 3 to 0, and Ann offers a rematch. She then disputes his last word and strikes it out. The game is under way again at 0 to 0, and is gone from the league. She has a day in which to do that.
- **Should there be a way out of a game that has had 200 words?** If its tray was once full and has been reopened, it takes no more words, and can be neither finished nor called off. That took 199 peelings on the smallest tray, so it's unlikely by accident.

## 2027-01-08, a second review, of 87c4d68

The code is the same as above, so that review's two bugs and six questions are still open. I didn't repeat its cases.

### What I tried
All of this was on the built server, with Chromium and the real clock, apart from the question about sitting out, which was a scene.
- **Presses:** one that lands just as the page changes, a double press on a ruling, and a whole game by mouse, finger and keys, with a peeling, a rematch that's declined and called off, and Back.
- **Devices:** a phone keyboard that's still composing its word, typing before the script has come, a page that's frozen for two minutes, seven tabs, a session that ends in mid-turn, two people at one browser, six window sizes, dark mode, and names with markup, line breaks or right-to-left letters.
- **Reminders, over a real hour and a restart,** through a relay that deferred, refused or hung on 35 mails. The nine good ones each came once and on time, with odd titles and an accented address.
- **Saved data:** upgrades from the releases before clocks and before accepting, with old pages left open, and going back, which is refused. A log that's cut short loses its last word and says so. A damaged or missing one, or a second server on the folder, stops the start. I didn't try out/backup.
- **Size:** with 9,990 finished games of eight players, the list takes 0.4 s and the league 0.3 s. Asking for that league 100 times at once didn't make another game's word at 0:03 late.

I found one bug, in the page, and none in the server. Each case has the seats Ann, Bo and Cy, with Ann as host, and the 7 by 7 tray with RASPBERRY and a 3-minute clock, unless it says otherwise. Times count from the start of the turn.

### Bug
**3. A press that's meant for the turn's form at 0:03 makes a final ruling, or sits its player out.**
- Input: Ann and Bo pass, Cy adds TOAST with the slice OAR, and Bo disputes the slice. Ann is up, on a 390 by 800 phone whose requests take 300 ms. She types DOUGH, picks HER, and at 2:57.2 taps the middle of where "Play for 3 points" was until 2:57.
- Right answer: DOUGH is played once, and the dispute is still open. She was only hurrying to beat the clock, and a ruling can't be taken back. When another player's change moves a button under a click, the page does nothing and says "That changed just as you pressed it".
- What it did: DOUGH was played, and her tap landed on "It stands", which had just moved there. That ruling was saved with no question, so Cy keeps the 3 points for good. I saw it twice. With no delay, or in a 1280 by 800 window, that press hit nothing.
- It needs no dispute and no delay to sit someone out. After Ann's TOAST, Bo types DOUGH and picks HER. At 2:57.25 he taps where Pass was on that phone, or clicks where Clear was at 1280 by 800. DOUGH is played, and he's then sitting out until he presses "I'm back", though rule 17 allows that only by choice or after two missed turns. It was the same at 2:57.5 and 2:58, in all six tries.

### For the owner to decide
- **Should "It stands" ask first, as "Strike it out" does?** With no clock, at 1280 by 800, Ann points at "It stands" for a dispute about the slice HER. Cy then disputes the earlier slice OAR, whose card takes that place. Her click 0.9 seconds later lets OAR stand for good, and leaves HER open. At 0.4 seconds the click is dropped.
- **Should sitting out beat the clock in a game of two?** Ann adds TOAST and sits out, and Bo adds DOUGH, which pauses the game. She can study the tray for 23 hours, come back, and have a whole 3 minutes, with no turn lost. Nothing stops her doing so on every turn. NOTES.md allows each step.
- **Should a timed turn fit a small laptop too?** With eight players on the 11 by 11 tray, in a 1366 by 625 window, Play is below the window's foot. The clock's ticket said that nobody should have to scroll in mid-turn, but NOTES.md promises that only for a 390 by 800 phone.
