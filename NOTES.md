# Notes

## Open questions
None.

## Rules that must always hold
1. Two neighbors produce at most one point between them, even if both report at once or they try another game. A side's score is the number of confirmed games that it has won.
2. A player's side is that of their house number, and games within one side never count. So nobody changes sides, or leaves the roster, while they have a game or a challenge.
3. Only the loser or a host can confirm a win, and only a host can change a confirmed result. A host is just a player in their own household's games, and can't give up someone whom they look after. So nobody confirms a win for their own household.
4. Only the first game counts. Nobody can replace a reported game, or either claim in a dispute, with another. Nor can the player that it says lost erase it. The two only start again if its reporter takes it back, or a host throws it out.
5. After the final whistle, no new game is reported.
6. Only a player, whoever looks after them now, and the hosts can act for that player or change their details. Nobody but the first two claims a win in their name.
7. Only a player with an account looks after anyone, and only players at their house who have no account. So nobody plays for both sides. A player has one guardian at most, and a guardian has eight wards at most.
8. No change gives two players the same name at the same house.
9. Nobody is suggested an opponent from their own side, or one whom they've already met.
10. No single tap gives a point or takes back a report.
11. Confirm all only confirms the reports that the host was asked about, as they then stood. It never gives a side more points than its question said, even if it's pressed twice or its reply is lost.
12. Nothing that a player does, even leaving the roster and coming back under the same name and house, makes a win that their opponent denied look to a host as if it had never been denied. Nobody but those two players, whoever looks after them and the hosts can learn of a denial.
13. Only its player, or whoever looks after them, can change or remove a note on a dispute. Only they and the hosts can read it, and never the opponent's household, even if that has a host. Nobody is shown it once the dispute ends.
14. People see and do only what this table gives them.

| Person | Sees | Does |
|-|-|-|
| A visitor | The party's name, the score and how many games are unsettled, with no people's names | Makes an account, and signs in |
| An account that's not on the roster | What a visitor sees, and its own name | Joins a side |
| A resident | The roster, everyone's confirmed results, how many games others have begun, and the open games of their household as it is now | Challenges, reports, confirms or disputes their own games, and takes a break. Adds and removes players to look after, and plays as them |
| A host | Also every open game, the notes on disputes, which reports follow a denial, and email addresses | Also confirms, overturns, throws out and records other households' games, keeps the roster, chooses who looks after whom, names the party, blows the whistle, and invites or disables residents |
| An admin | What a host sees | Also makes people hosts or admins |

## Other rules

### Games
- A challenge is optional, and either player can call it off. "I won" waits for the loser, and "I lost" scores at once. There are no draws.
- If both say that they won, or one says that they haven't played, the game is disputed. It scores nothing until one of them concedes or a host rules.
- A player can take back their own report, even one that has been denied, unless the other has claimed the win too. A host can throw out any game, even a confirmed one.
- A win is at the lawn game that its winner claimed, however often it's corrected, or else at the one that was reported. Other residents aren't sent the loser's claim. A result that was saved without that claim keeps its lawn game.
- The app only knows the first game that's reported. If two neighbors play twice before either reports, it's up to them to report the first.
- Suggestions put those with the fewest games first, and then the nearest house numbers. The standings count confirmed games, and rank games played above games won.

### Questions
- "I lost", every answer to a report or a dispute, "Take it back" and a host's "Point to" first ask a question that names the opponent, or both players for a host. "I won" and "Call it off" take one tap. After the whistle, the questions for "Take it back" and "Throw it out" say that there's no second chance unless play is resumed, though one that was already open keeps its words.
- Accepting the question about an answer, "Take it back" or "Point to" is refused if the game has changed since it was asked. If the game leaves its list on the desk meanwhile, a host's question closes, with a notice.

### The host's desk
- The desk calls a game that a host can't rule on their own, or their household's, and leaves its dispute out of their count.
- Confirm all gives each waiting report to its reporter as a host's ruling, before or after the whistle. It asks one question, with the number of reports and what they'd add to each side, and then says how many it confirmed, even if that's none. It leaves out, and says that it leaves out, the games of the host's household and the reports that follow a denial, and its button isn't shown if there are no others. A report that arrives, changes or becomes one of those while the question is open is left out too, and the rest are still confirmed.

### Denials
- A denial is the answer "We haven't played". Once Bo has denied a report from anyone in Ann's household, the desk marks each report from that household that's waiting for his answer, whenever it was made or its player was added: "Hasn't answered, but denied an earlier report". That holds from then on, however the dispute ends and even if they change sides. It doesn't apply to his reports against them, or to theirs against anyone else, even in his household.
- A host who would give that household the point against Bo is first told "Bo denied an earlier report", and has to confirm. That goes for Record a game, and for a challenge or a waiting report, whichever of the two began it, but not for a dispute or a correction. On a game's card, the warning takes the place of the usual question.
- A household keeps the denials against a player who leaves it. A player who is handed on takes along just their own, which then count for their new household too. The denials that a player has when they're removed, both against them and by them, go in the same way to each later player of that name and house, whether by joining, being added, an edit or a household's move. Nobody is told.
- A past denial isn't a game or a dispute. It's in no count or suggestion, and stops nobody from changing sides or being removed.

### The roster
- A house number is a whole number from 1 to 999,999, so 12B joins as 12.
- Street and Scores ask an account that's neither on the roster nor a host's to join a side first. That includes someone who has been removed.
- Two names are the same if they differ only in capitals, spaces at either end or repeated spaces, but accents count. A refusal gives the name as it's on the roster, and says what to do.
- If an older party has two players of one name and house, both can play, take a break, change how to pick them out, and be renamed or moved apart. A new spelling of the same name is refused.
- Someone who's taking a break isn't suggested and can't be challenged, but a game with them can be reported. A break is personal, but disabling an account puts its whole household on one. Their games stay, and enabling it ends no break.

### Households
- A household's members are players in their own right, with their own standings, and others see "With Ann" beside their names. Each tab plays as one of them, and its buttons act for the player that it names. If the user stops looking after that player, the tab says so, and doesn't switch to another. The count on Play covers the whole household.
- For a player with no account, a host chooses who looks after them, even an account that's disabled, or else nobody. Their games, notes and denials stay with them. While nobody does, they can't be challenged in the app, and a host confirms their losses.
- Changing a guardian's house number moves the whole household or none of it. A refusal names the player who would cross the street with a game or a challenge, or match a name at the new house. A ward can't be moved alone.
- A guardian, even one who is a host, can remove a ward who has no game or challenge. Nobody is removed while they look after anyone.
