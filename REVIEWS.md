# Reviews

## 2027-01-09, at c538660
In each case Ann is at 1, Bo at 2 and Cy at 3. Ann has added Kit, and Bo has added Max. The admin is a host who isn't playing.

### What I tried
- **On the built server:** a visitor and a resident calling Confirm all, the same report sent three times, and the same call repeated after a kill and a restart. Names and lawn games with odd spaces, accents, control characters and the most emoji allowed. A street of over 200 players, where 300 pairs reported at once, and three calls of Confirm all raced over 3,000 reports. Each point was given once, in 60 ms.
- **On the page, in scenes:** double presses, and Confirm all with a lost reply, a late request or no network across a restart. A report made again, a denial and a demotion while its question was open. A player removed or moved under an open screen, an invited person signing up, the big screen after an outage, random clicking in three tabs, and pictures at a phone's width.
- The gaps that README.md and NOTES.md name, which are listed for the owner below.

### Bugs
**1. A denied win comes back looking undenied, if a player who is looked after leaves the roster and rejoins. Confirm all then gives it the point.**
- **Input.** As Kit, Ann reports a win over Bo. Bo answers "We haven't played". Ann takes it back, and removes Kit. Al, who has his own account at 1, adds Kit, and reports Kit's win over Bo again. The admin opens the desk and presses Confirm all.
- **The right answer.** Bo's corner says "Hasn't answered, but denied an earlier report", and the host is told before giving the point. Rule 14 in NOTES.md says that nothing a player does makes a denied win look as if it had never been denied, and the rule on denials adds "even if they change sides, or leave the roster and rejoin". README.md excuses an entry "under another name or house number", and says there that a denial stays with its entries. But this Kit has the same name and house, which is the app's own test of who is who.
- **What it did.** Bo's corner says only "Hasn't answered". The question is "Confirm 1 waiting report?" with "Odds +1, Evens +0" and no warning, and the Odds lead 1 to 0. No host had done anything before that.
- **The same happens** if Kit makes an account and joins as Kit at 1, in place of Al's adding him. It also happens from the other side, with nobody cheating: as Max, Bo denies a report of Ann's, she takes it back, Bo removes Max and adds him again, and Ann reports the win again.

### For the owner to decide
Each of these follows README.md or NOTES.md, and I saw it happen.
1. **Confirm all gives points for players who don't exist.** Cy adds eight made-up people and reports a win over Bo for each. If Bo has gone home, one press gives the Odds 8 points, and its question names nobody. In the same way, after Kit has beaten Bo, Ann can rename him "Kit A", add Kit again, and get a second point from that pair.
2. **A host can give their own child a point that was denied.** Ann is a host, and Bo denies Kit's win. She takes it back, removes Kit, adds Kit at 1 from the desk with nobody to look after him, records his win over Bo, and chooses herself to look after him again. She gets no warning, and the Odds lead 1 to 0. NOTES.md allows each step, but together they get around rules 4 and 19.
3. **Two names that look the same count as two people.** A host adds Gran O'Neil at 12, and her family adds Gran O’Neil, with the curly apostrophe that many phones type. Both are taken, and both can score against the same neighbor. "Kit" with an invisible zero-width space is also taken beside "Kit".
4. **A host who plays, with no second host, can be left with no winner.** The host reports a win over Bo, who goes home. After the whistle and Confirm all, the big screen stays at "Time's up! 1 game to settle".
5. **One denial keeps a whole household's reports against that player out of Confirm all.** After Bo denied Kit, seven reports against Bo from others in Ann's household were all left on the desk. The ticket says "each waiting report". This is the open question in NOTES.md.
6. **A dispute doesn't show an earlier denial.** Bo denies Ann's win, and she takes it back. He reports a win over her, and she answers "No, I won". The desk doesn't mention the denial, and gives her the point with no question.
7. **A deleted note stays on the disk.** After its dispute ended, Bo's note could still be read in the data folder.
8. **On a quiet street, a suggestion gives away an open game.** With no result yet, Cy's suggestions show that Bo has begun one game.

## 2027-01-09, a second review, at 67694b8
The people are as above. No code has changed since that review, so its bug and its gaps still stand.

### What I tried
- **The built server in Chromium, with taps on a phone's screen,** since a scene has no layout. Second taps, slow replies, and someone else's report arriving under a finger or an open question. Half-typed notes across a reload, a switch of player and a sign-out. Record a game, the tables' searches, odd house numbers, and plain HTTP on a local network.
- **Accounts:** mail through a relay, an invitation from its link to the first sign-in, a host acting on an invited host or a disabled account, and ADMIN_EMAIL set to a resident's address.
- **Saved data:** a party from the build at 99994d2 opened by today's release with its tabs still open, going back to that build, a second server on one folder, and files cut short or missing. A log that's cut short opens without its later games, and the server's log says so.
- **A large street:** 200 accounts from one address, 300 players and 2,500 games. With the browser slowed fourfold, each of seven screens loaded in under 2.5 seconds.
- I couldn't try `stet deploy docker` or out/backup, since this copy of the toolchain lacks that tool.

### Bugs
**1. A second tap on "Yes, Ann won" confirms Cy's report too, and Bo can't undo it.**
- **Input.** Ann and then Cy each report a win over Bo at Kubb. Bo has Play open on a phone 390 pixels wide, whose replies take 0.8 seconds. He taps "Yes, Ann won", and a second later taps the same spot again.
- **The right answer.** The Odds get one point, and Cy's report still waits for Bo. SPEC.md leaves confirming a win to its loser, and Bo has only answered Ann. Everywhere else that a player gives away a point, they're asked first.
- **What it did.** Ann's card went, and "Yes, Cy won" took the same spot about 0.2 seconds before the second tap. Both games were saved as confirmed by Bo, with no question or notice. He can no longer deny Cy's, and it isn't among the games for a host to settle. It also happens on a fast network, with the taps 0.6 seconds apart. A tap within half a second of the last one is dropped, as it should be.
- **The same taps lose a win.** Ann challenges Bo, and taps "I won" twice in that way. The second lands on "Take it back", so the report and the challenge are both gone, with no notice.

**2. Correcting a ruling gives the winner the lawn game that their opponent claimed.** The score is right.
- **Input.** Ann reports a win over Bo at Kubb, and Bo reports a win over Ann at Bocce. The admin presses "Point to Bo", and then corrects that under All games, with "Point to Ann".
- **The right answer.** Ann beat Bo at Kubb, which is what she reported. Rule 5 says that nobody can replace a reported game, or either claim in a dispute, with another, and README.md calls that proved.
- **What it did.** Scores shows everyone "Ann beat Bo at Bocce", and she reads "You beat Bo at Bocce". Nobody ever said that, and her Kubb is no longer shown anywhere.

### For the owner to decide
1. **A stranger can see where the children live, without appearing on the roster.** Anyone with an email address can make an account and give no house number. Street then shows them Kit, at Ann's house, "With Ann", and the roster that their page is sent has his "Age 6, red hat". NOTES.md gives the roster to residents, who have given a house number, and doesn't say what such an account may see. README.md does say how to make joining invitation-only.
2. **One person with two addresses can score 81 points with no host.** They join at 1 and at 2, add eight people to each, and report a loss for every pair. Disabling both accounts leaves the points, and the players can't be removed until a host has thrown out their games, one at a time.
3. **When both report at once, "I won" turns into "Yes, Ann won".** On a challenge's card, Ann's report puts that button where Bo's "I won" was. The page drops his tap for 0.7 seconds. After that it gives her the point, with no question.
4. **After the whistle, one tap on "Take it back" is final, with no question.** Ann can't report that win again unless a host resumes play, and if it was the last unsettled game, the winner is declared at once. "Throw it out" also still tells a host that "the two are free to play again".
5. **A tab stops playing as Kit after a visit to Your account or Host.** Play then opens as Ann, and says so. It stays with Kit by way of Street or Scores.
