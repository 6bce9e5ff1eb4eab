# Reviews

## 2027-01-09, at c538660
In each case Ann is at 1, Bo at 2 and Cy at 3. Ann has added Kit, and Bo has added Max. The admin is a host who isn't playing.

### What I tried
- **On the built server:** a visitor and a resident calling Confirm all, the same report sent three times, and the same call repeated after a kill and a restart. Names and lawn games with odd spaces, accents, control characters and the most emoji allowed. A street of over 200 players, where 300 pairs reported at once, and three calls of Confirm all raced over 3,000 reports. Each point was given once, in 60 ms.
- **On the page, in scenes:** double presses, and Confirm all with a lost reply, a late request or no network across a restart. A report made again, a denial and a demotion while its question was open. A player removed or moved under an open screen, an invited person signing up, the big screen after an outage, random clicking in three tabs, and pictures at a phone's width.
- The gaps that README.md and NOTES.md name, which are listed for the owner below.

### Bugs
**1. A denied win comes back looking undenied, if a player who is looked after leaves the roster and rejoins. Confirm all then gives it the point.**
- **Input.** As Kit, Ann reports a win over Bo. Bo answers "We haven't played". Ann takes it back, and removes Kit. Al, who has his own account at 1, adds Kit, and reports Kit's win over Bo again. The admin opens the desk and presses Confirm all.
- **The right answer.** Bo's corner says "Hasn't answered, but denied an earlier report", and the host is told before giving the point. Rule 14 in NOTES.md says that nothing a player does makes a denied win look as if it had never been denied, and the rule on denials adds "even if they change sides, or leave the roster and rejoin". README.md excuses an entry "under another name or house number", and says there that a denial stays with its entries. But this Kit has the same name and house, which is the app's own test of who is who.
- **What it did.** Bo's corner says only "Hasn't answered". The question is "Confirm 1 waiting report?" with "Odds +1, Evens +0" and no warning, and the Odds lead 1 to 0. No host had done anything before that.
- **The same happens** if Kit makes an account and joins as Kit at 1, in place of Al's adding him. It also happens from the other side, with nobody cheating: as Max, Bo denies a report of Ann's, she takes it back, Bo removes Max and adds him again, and Ann reports the win again.

### For the owner to decide
Each of these follows README.md or NOTES.md, and I saw it happen.
1. **Confirm all gives points for players who don't exist.** Cy adds eight made-up people and reports a win over Bo for each. If Bo has gone home, one press gives the Odds 8 points, and its question names nobody. In the same way, after Kit has beaten Bo, Ann can rename him "Kit A", add Kit again, and get a second point from that pair.
2. **A host can give their own child a point that was denied.** Ann is a host, and Bo denies Kit's win. She takes it back, removes Kit, adds Kit at 1 from the desk with nobody to look after him, records his win over Bo, and chooses herself to look after him again. She gets no warning, and the Odds lead 1 to 0. NOTES.md allows each step, but together they get around rules 4 and 19.
3. **Two names that look the same count as two people.** A host adds Gran O'Neil at 12, and her family adds Gran O’Neil, with the curly apostrophe that many phones type. Both are taken, and both can score against the same neighbor. "Kit" with an invisible zero-width space is also taken beside "Kit".
4. **A host who plays, with no second host, can be left with no winner.** The host reports a win over Bo, who goes home. After the whistle and Confirm all, the big screen stays at "Time's up! 1 game to settle".
5. **One denial keeps a whole household's reports against that player out of Confirm all.** After Bo denied Kit, seven reports against Bo from others in Ann's household were all left on the desk. The ticket says "each waiting report". This is the open question in NOTES.md.
6. **A dispute doesn't show an earlier denial.** Bo denies Ann's win, and she takes it back. He reports a win over her, and she answers "No, I won". The desk doesn't mention the denial, and gives her the point with no question.
7. **A deleted note stays on the disk.** After its dispute ended, Bo's note could still be read in the data folder.
8. **On a quiet street, a suggestion gives away an open game.** With no result yet, Cy's suggestions show that Bo has begun one game.
