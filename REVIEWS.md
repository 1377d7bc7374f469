# Reviews

## 2027-01-08, of e77b21d

### What I tried
- **The built server, with Chromium and the real clock,** through a proxy that delays or cuts the connection: a word played at 0:03, with and without a slice, after a reload, after Back and after a peeling; a steady second's delay each way; stalls of 3 to 8 seconds; and a phone with eight players and the longest names.
- **Scenes:** a page that misses a round and is then reloaded, left or reopened; an erased word; a second tab, and a second game; a hidden page; a restart in mid-turn; and a peeling, a dispute or "Sit out" that races the word at 0:03. No word was played twice, or played by itself in another turn.
- **Direct calls:** a stranger, bad words and slices, ten words racing for one turn, 200 words, reopening a finished game, and a list of nearly 10,000 games (0.12 s). I found no bug in the server.

Each case below has the seats Ann, Bo and Cy, the 7 by 7 tray with RASPBERRY and a 3-minute clock, unless it says otherwise. Ann has just added TOAST, and Bo's page has been open since his turn began. Times count from then.

### Bugs, worst first
**1. A short stall, nearly a minute before the deadline, loses the typed word and the turn.**
- Input: Bo types DOUGH, picks HER, and does nothing more. From 2:00 to 2:05, everything that the server sends him is held up, and is then delivered. No connection is broken, and the network is perfect before and after.
- Right answer: at 2:59 DOUGH has been played, and Bo has 3 points. His page is open, in view and connected, which is all that the ticket, README.md and How to play ask for.
- What it did: his countdown ran five seconds slow for the rest of the turn, with no warning. At 2:59 it showed 0:06, and the form said "If time runs short, DOUGH will be played." At 3:06 the strip was still RASPBERRYTOAST, and the page said "Bo's time ran out."
- Seen in Chromium, twice, and also with stalls from 2:00 to 2:04 and from 1:59 to 2:07. The word was played with a stall from 2:00 to 2:03, or from 1:40 to 1:45. One `:late_reply` in a scene doesn't show it.

**2. A word that was played for someone is also reported as perhaps not saved.**
- Input: Bo types dough and reloads the page, or opens How to play and presses Back. The word is put back in its field, and he does nothing more.
- Right answer: DOUGH is played, and the page says just that, as it does without the reload.
- What it did: it played DOUGH and said so, but also showed "This page has changed, and your text may not have been saved. You had typed: “dough”". That notice was still there in his next turn, where on a phone it covered the links at the foot.
- Seen in Chromium and in a scene. It didn't appear if he picked a slice after the reload, or pressed Play.

### For the owner to decide
I saw each of these. They may be meant, but could hurt a player.
- **Should a word typed before a peeling be played unasked?** Bo types DOUGH and picks HER, and TOAST is peeled off. His form says both "Look again before you play" and that DOUGH will be played. It then is, in other cells and for no points. NOTES.md allows that, but SPEC.md and rule 2 refuse a word that was written against an older strip. If he was reading How to play during the peeling, he gets no warning at all.
- **Should a late Play use up the next turn?** Bo presses Play at 2:50 while offline. His time runs out, Cy and Ann pass, and he's back at 3:03. DOUGH is then played as his next turn. A late Pass, or a late word from 0:03, is refused, and rule 16 reads as if this would be too.
- **Should a reload keep a word whose slice has been picked?** Bo types DOUGH, picks HER, and reloads, or opens How to play and presses Back. The field is then empty, and a notice quotes the word. Unless he types it again, he misses the turn. With no slice picked, the word is put back.
- **Should the countdown survive a change of the device's clock?** With the page's clock set back ten seconds at 2:10, the countdown showed 0:16 at 2:55, and the word and the turn were lost as in bug 1.
- **May a host undo a win once they've offered a rematch?** On the smallest tray, Bo fills it and wins 3 to 0, and Ann offers a rematch. She then disputes his last word and strikes it out. The game is under way again at 0 to 0, and is gone from the league. She has a day in which to do that.
- **Should there be a way out of a game that has had 200 words?** If its tray was once full and has been reopened, it takes no more words, and can be neither finished nor called off. That took 199 peelings on the smallest tray, so it's unlikely by accident.
