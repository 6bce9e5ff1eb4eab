# Notes

## Open questions
- **Should a host be told of a past denial when no report is waiting?** We assume not, since the warning was asked for on a report that's waiting for an answer. So a host sees none under Record a game, or when they give the point on a mere challenge. If Ann takes back a denied win and then tells a host in person, the host should ask Bo.

## Rules that must always hold
1. A player's side is that of their house number: odd or even.
2. Two neighbors produce at most one point between them, even if both report at once or they try another game.
3. Games within one side never count. So nobody changes sides, or leaves the roster, while they have a game or a challenge.
4. Only the loser or a host can confirm a win, and nobody confirms their own.
5. Only the first game counts. Nobody can replace a reported game, or either claim in a dispute, with another. Nor can the player that it says lost erase it. The two only start again if its reporter takes it back, or a host throws it out.
6. Only a host who didn't play in it can change a confirmed result.
7. Nobody but its two players and the hosts can touch a game, and nobody claims a win in someone else's name.
8. A side's score is the number of confirmed games that it has won.
9. Nobody is suggested an opponent from their own side, or one whom they've already met.
10. After the final whistle, no new game is reported.
11. Only you and the hosts can change your details, or read what you told the hosts about a dispute. Your opponent never can, even if they're a host.
12. A note lasts as long as its dispute. Only its author can change or remove it while that's open, and nobody is shown it once that ends.
13. A resident sees only their own open games, and a visitor sees nobody's name.
14. Nothing that a player does makes a win that their opponent denied look to a host as if it had never been denied.
15. Nobody but those two players and the hosts can learn of a denial.
16. No change gives two players the same name at the same house.

Who may see and do what:

| Person | Sees | Does |
|-|-|-|
| A visitor | The party's name, the score and how many games are unsettled, with no people's names | Makes an account, and signs in |
| A resident | The roster, everyone's confirmed results, how many games others have begun, and their own open games | Joins a side, challenges, reports, confirms or disputes their own games, and takes a break |
| A host | Also every open game, the notes on disputes, which reports follow a denial, and email addresses | Also confirms, overturns, throws out and records others' games, keeps the roster, names the party, blows the whistle, and invites or disables residents |
| An admin | What a host sees | Also makes people hosts or admins |

## Other rules
- Anyone with an account who gives a house number is a resident. Nothing checks an address, or that one person has only one account.
- A host is just a player in their own games. With no second host, their dispute, or their win over someone with no phone, holds up the final result until a player gives way. Hosts are trusted with their other powers, such as ruling on their side's other games, blowing the whistle, and disabling an opponent.
- A game that's thrown out frees the pair, even if it had been confirmed. They may play again, and still produce at most one point.
- Residents may see how many games a neighbor has begun, open ones included. On a quiet street that can show who has an open game, but never what they played, or that it's in dispute.
- A challenge is optional, and either player can call it off. Two people can just play, and then report it.
- "I lost" is the loser's confirmation, so it scores at once. "I won" waits for the loser.
- If both say that they won, or one says that they haven't played, the game is disputed. It scores nothing until one of them concedes or a host rules.
- A player can take back their own report, unless the other has claimed the win too. They can do so even if it has been denied, and the dispute's notes go with it.
- A denial is the answer "We haven't played". Once Bo has denied a report of Ann's, any later report of hers that's waiting for his answer shows hosts "Hasn't answered, but denied an earlier report". That holds however the dispute ended, and for the rest of the party, even if they change sides, or leave the roster and rejoin. It doesn't apply to his reports against her, or to hers against others.
- A past denial isn't a game or a dispute. It's in no count or suggestion, and stops nobody from changing sides or being removed. In a party that an earlier release saved, only the denials that still stood at the upgrade are known.
- The app only knows the first game that's reported. If two neighbors play twice before either reports, it's up to them to report and confirm the first.
- A note is deleted when its dispute ends, but its text can stay in the data folder and its backups. Delete those after the party.
- There are no draws. Play on until someone wins.
- Suggestions put those with the fewest games first, and then the nearest house numbers.
- Someone who's taking a break isn't suggested and can't be challenged, but a game with them can be reported. Disabling an account puts its player on a break, and their games stay.
- A host can add a neighbor who has no phone. They can't be challenged in the app, and a host confirms their losses.
- The final whistle calls off the open challenges. Games that were already reported can still be confirmed, disputed and settled, and a host can resume play. The winning side is only declared once those are all settled.
- The standings count confirmed games, and rank games played above games won.
- Joining, a host's adding, and any edit of a name or house number are refused if another player on the roster has that name and house. Capitals, spaces at either end and repeated spaces are ignored, but accents count. The refusal gives the name as it's on the roster, and says what to do.
- A party that was saved with two such players still opens. Both can play, take a break, change how to pick them out, and be renamed or moved apart. A new spelling of the same name is refused.
- A house number is a whole number from 1 to 999,999, so 12B joins as 12.
