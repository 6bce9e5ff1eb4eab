# Notes

## Open questions
None.

## Rules that must always hold
1. A player's side is that of their house number: odd or even.
2. Two neighbors produce at most one point between them, even if both report at once or they try another game.
3. Games within one side never count. So nobody changes sides, or leaves the roster, while they have a game or a challenge.
4. Only the loser or a host can confirm a win, and nobody confirms one for themselves or for anyone they look after, even as a host.
5. Only the first game counts. Nobody can replace a reported game, or either claim in a dispute, with another. Nor can the player that it says lost erase it. The two only start again if its reporter takes it back, or a host throws it out.
6. Only a host whose household didn't play in it can change a confirmed result.
7. Only a player, whoever looks after them now, and the hosts can act for that player. Nobody but the first two claims a win in their name.
8. A side's score is the number of confirmed games that it has won.
9. Nobody is suggested an opponent from their own side, or one whom they've already met.
10. After the final whistle, no new game is reported.
11. Only you, whoever looks after you and the hosts can change your details, or read what you told the hosts about a dispute. Your opponent's household never can read that, even if it has a host.
12. A note lasts as long as its dispute. Only its player, or whoever looks after them, can change or remove it while that's open, and nobody is shown it once that ends.
13. A resident sees only their own open games and those of the players they look after now, and a visitor sees nobody's name.
14. Nothing that a player does makes a win that their opponent denied look to a host as if it had never been denied.
15. Nobody but those two players, whoever looks after them and the hosts can learn of a denial.
16. No change gives two players the same name at the same house.
17. Nobody ever looks after a player at another house, so nobody plays for both sides of the street.
18. Only a player with an account looks after anyone, and only players with no account are looked after. Each has one such guardian at most, and each guardian has eight at most.
19. A host can't give up someone whom they look after.
20. Confirm all only confirms reports that the host was asked about, and only as they then stood.
21. Confirm all never gives a side more points than its question said, even if it's pressed twice or its reply is lost.
22. No single tap gives a point or takes back a report.
23. Only people on the roster, and hosts, can see who is on it.
24. Leaving the roster and coming back under the same name and house never clears a denial.

Who may see and do what:

| Person | Sees | Does |
|-|-|-|
| A visitor | The party's name, the score and how many games are unsettled, with no people's names | Makes an account, and signs in |
| An account that's not on the roster | What a visitor sees, and its own name | Joins a side |
| A resident | The roster, everyone's confirmed results, how many games others have begun, and their household's open games | Challenges, reports, confirms or disputes their own games, and takes a break. Adds and removes players to look after, and plays as them |
| A host | Also every open game, the notes on disputes, which reports follow a denial, and email addresses | Also confirms, overturns, throws out and records other households' games, keeps the roster, chooses who looks after whom, names the party, blows the whistle, and invites or disables residents |
| An admin | What a host sees | Also makes people hosts or admins |

## Other rules
- Anyone with an account who gives a house number is a resident. Nothing checks an address, or that one person has only one account.
- Street and Scores ask an account that's neither on the roster nor a host's to join a side first. That includes someone who has been removed. If they try to join under a name that's taken at that house, the refusal still tells them so.
- A host is just a player in their household's games, and those disputes aren't in their count. The desk calls each of them their own game, or their household's. With no second host, such a dispute, or a win over someone who has no phone and whom nobody looks after, holds up the final result until a player gives way. Hosts are trusted with their other powers, such as ruling on their side's other games, blowing the whistle, and disabling an opponent.
- A game that's thrown out frees the pair, even if it had been confirmed. They may play again, and still produce at most one point. After the whistle, the host's question says that they can't unless play is resumed.
- Residents may see how many games a neighbor has begun, open ones included. On a quiet street that can show who has an open game, but never what they played, or that it's in dispute.
- A challenge is optional, and either player can call it off. Two people can just play, and then report it.
- "I lost" is the loser's confirmation, so it scores at once. "I won" waits for the loser.
- "I lost", every answer to a report or a dispute, and "Take it back" first ask a question that names the opponent. A host's "Point to" asks one that names both players. Cancelling changes nothing. "I won" and "Call it off" take one tap.
- Accepting the question about an answer, "Take it back" or "Point to" is refused if the game has changed since it was asked. If a game leaves its list on the desk meanwhile, the host's question goes too, with a notice.
- After the whistle, the question for "Take it back" says that the win can't be reported again. One that was already open keeps its words.
- If both say that they won, or one says that they haven't played, the game is disputed. It scores nothing until one of them concedes or a host rules.
- A win is at the lawn game that its winner claimed, however the dispute ended and however often it's corrected. If they claimed none, it's at the one that was reported. A result that an earlier release saved keeps its lawn game, even if it's corrected. Other residents aren't sent the loser's claim.
- A player can take back their own report, unless the other has claimed the win too. They can do so even if it has been denied, and the dispute's notes go with it.
- A denial is the answer "We haven't played". Once Bo has denied a report from anyone in Ann's household, any report from that household that's waiting for his answer shows hosts "Hasn't answered, but denied an earlier report". That includes one that was already waiting, and one from someone added since. It holds while the dispute is open and however it ends, for the rest of the party, even if they change sides, or leave the roster and rejoin. It doesn't apply to his reports against them, or to theirs against others, even in his household.
- A household keeps the denials of a player who is removed or handed on. A player who is handed on also keeps their own, which then count for their new household too. They don't take along the rest of their old household's.
- Whoever comes to have the name and house that a player had when removed carries that player's denials as if handed on, both those against them and those they made. That goes for joining, being added, and an edit, including a household's move. It's the denials that they had when they were removed, and each later player of that name and house gets them too. Nobody is told.
- A host who would give such a household the point against Bo is first told "Bo denied an earlier report", and has to confirm. That goes for Record a game, and for a challenge or a waiting report, whichever of the two began it. On a game's card, that warning takes the place of the usual question. They aren't told when they settle a dispute or overturn a result.
- Confirm all, on the host's desk, gives each waiting report to its reporter as an ordinary host's ruling, before or after the whistle. It first asks one question, with the number of reports and what they'd add to each side, and then says how many it confirmed, even if that's none.
- Confirm all leaves out the games of the host's own household, and reports that follow a denial. Its question doesn't count those, and says that they'll stay. The button isn't shown if there are no others.
- A report that arrives, is answered, or is taken back and made again while that question is open is left out, and the rest are still confirmed. So is one that has come to follow a denial, or to be in the host's household.
- A past denial isn't a game or a dispute. It's in no count or suggestion, and stops nobody from changing sides or being removed. In a party that an earlier release saved, only the denials that still stood at the upgrade are known, and those of a player whom it removed aren't passed on.
- The app only knows the first game that's reported. If two neighbors play twice before either reports, it's up to them to report and confirm the first.
- The name and house of a removed player stay in the data if they had a denial.
- A note is deleted when its dispute ends, but its text can stay in the data folder and its backups. Delete those after the party.
- There are no draws. Play on until someone wins.
- Suggestions put those with the fewest games first, and then the nearest house numbers.
- Someone who's taking a break isn't suggested and can't be challenged, but a game with them can be reported. A break is personal, but disabling an account puts its whole household on one. Their games stay, and enabling it ends no break.
- A host can add a neighbor who has no phone. While nobody looks after them, they can't be challenged in the app, and a host confirms their losses. That's how they start in a party that an earlier release saved, too.
- A player can add someone from their own house, and then looks after them. Together they're a household. Its members are players in their own right, with their own standings, and others see "With Ann" beside their names.
- For a player with no account, a host can choose who looks after them: a player with an account at the same house, or nobody. Their games, notes and denials stay with them. Nothing stops a host from choosing an account that's disabled.
- Each tab plays as one member of the household, and its buttons act for the player that it names. If the user stops looking after that player, the tab says so, and doesn't switch to another. The count on Play covers the whole household.
- Changing a guardian's house number moves the whole household or none of it. A refusal names the player who would cross the street with a game or a challenge, or match a name at the new house. Someone who is looked after can't be moved alone.
- A guardian can remove someone whom they look after, unless that player has a game or a challenge. That goes for a host too, even though they could then add that player again with nobody to look after them. Nobody is removed while they look after anyone.
- The final whistle calls off the open challenges. Games that were already reported can still be confirmed, disputed and settled, and a host can resume play. The winning side is only declared once those are all settled.
- The standings count confirmed games, and rank games played above games won.
- Joining, a host's adding, and any edit of a name or house number are refused if another player on the roster has that name and house. Capitals, spaces at either end and repeated spaces are ignored, but accents count. The refusal gives the name as it's on the roster, and says what to do.
- A party that was saved with two such players still opens. Both can play, take a break, change how to pick them out, and be renamed or moved apart. A new spelling of the same name is refused.
- A house number is a whole number from 1 to 999,999, so 12B joins as 12.
