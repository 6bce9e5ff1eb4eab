# Odds Against Evens

A block party contest between the two sides of a street. Your house number picks your team. You challenge someone from across the street to any lawn game, and the loser confirms the result. Each pair of neighbors can score only once, so the way to win is to meet more people.

- **Players** get the score as a live tug of war, three suggested opponents, a map of the street, and the standings.
- **A household** plays from one phone. A player adds up to eight others from their house, and switches between them with a tap.
- **Hosts** settle disputes, confirm the waiting reports in one go, correct or record results, add neighbors who have no phone, choose who looks after them, and blow the final whistle.
- **A television** can show /big-screen, which needs no account.

NOTES.md has the rules, and the questions that are still open.

## Running it
It's written in Stet, and needs Node 22.15 or later for its tests and for `--watch`. The tests of its layout need Chromium too.

    ADMIN_EMAIL=you@example.com ADMIN_PASSWORD=… stet run --watch    # serves http://127.0.0.1:8081
    stet test
    stet prove

The admin is the first host, and names others under Host, Party, People. A host who plays should have a second one named, since nobody rules on their own household's games. Admins can demote or disable each other. The server also starts with no settings, but then nobody can settle a dispute. People join with a code that's mailed to them, which `stet run` prints. **Anyone who makes an account and gives a house number then sees the roster,** with the children's names, houses and descriptions, and appears on it too. Nothing checks that they live there. To make joining invitation-only, edit share/joining.stet. A data folder holds one contest, so use a new one for the next party. The server takes requests of up to 2 MB, so Confirm all is refused if more than about 10,000 reports are waiting, or fewer if their lawn games have long names.

Two players can't have the same name at the same house, but the app can't know who is who. Under another name or house number, one person can still be entered twice, and a host has to notice. Until then each entry can score against the same neighbor.

A denial, which is the answer "We haven't played", follows a player who is removed to whoever next has their name and house. Another name or house is another person, so someone who comes back as "Kit B", or who was renamed just before their removal, starts with none, though their old household keeps those against them. Removals from before the release that added this aren't known.

Start reading at share/game.stet and src/moves.stet, which say how a game goes. src/state.stet has the saved data and its rules, and src/access.stet says who may see and do what. The other files in src/ export what the screens in site/src/ call. In the code, a player who looks after others is their *guardian*, and they are that player's *wards*.

## What's proved, and what's tested
The proofs are about the server's own code, apart from one about the page's questions. They take Stet's word for the store, for signing in, and for who is calling. They don't cover a call that panics, or how the page shows a reply.

**The proofs are about entries on the roster, and not people.** A ward who is removed and then added again, or who makes an account, is a new entry, and only their denials carry over. A host can also remove their own ward, add them again with no guardian, and then rule on their games.

**Proved for every mutation,** including any that's added later, and also checked on every change (src/state.stet):
- **Any two neighbors have at most one confirmed game between them, and two from the same side have none.** A game is between an odd house and an even one, and neither player changes sides or leaves the roster while it's there.
- **Nobody looks after a player at another house, so nobody plays for both sides.** No change gives anyone a ninth ward. The roster lists each guardian as having an account, and each ward as having none. That someone who adds a ward is listed as having an account is checked on every call.
- Only a host changes who looks after a player, and never the host who does so now.
- **Nobody confirms a win for themselves or for anyone they look after.** Only the loser, their guardian, or a host whose household isn't in the game confirms one. Only such a host changes a confirmed result.
- Nobody but its two players, their guardians and the hosts can touch a game. Nobody reports or disputes in the name of anyone but themselves and their wards.
- Nobody can swap a reported game, or either claim in a dispute, for a different lawn game. However often a result is corrected, it's at the lawn game that its winner claimed, or else at the one that was reported. A player can't erase their opponent's claim to a win. If a game is taken back or thrown out, the two can start again, even if it had been denied.
- A saved denial is never deleted, however its dispute ends. When a ward leaves, their household keeps the denials against them. A removed player's denials are kept under their name and house, and whoever comes to have those carries them, both the ones against that player and the ones they made. No denial is saved unless it was made, or is passed on in one of these ways. That another name or house gets none of them is only tested.
- No change gives two players the same name at the same house. Which spellings count as one name is only tested. That a sign-up or an invitation doesn't name someone who's already a player is checked on every call.
- While the final whistle stands, no new game is started. Only a host blows it, resumes play or names the party.
- Only you, your guardian and the hosts change your details.
- Only its player or their guardian writes a note, or removes it while its dispute is open. A note is deleted when its dispute ends, though its text can stay on the disk.

**Proved of the calls that the page makes:**
- Each side's score is the number of saved games that it has won and had confirmed, and the unsettled games are counted correctly too.
- Suggestions are neighbors from across the street who aren't on a break, and have no game or challenge with you. There are three different ones, unless fewer are left.
- Before the whistle, a first report between two players from opposite sides is always taken, and so is a record of it by a host whose household isn't playing. The loser can always confirm or dispute a report that's still as they saw it, and such a host can always rule on one. A guardian can do the same for a ward. The one exception is the warning that comes next.
- If the loser has denied a report from the winner's household, a host has to accept a warning before giving the point on a challenge, a waiting report or Record a game. That the page shows the warning is only tested.
- **Confirm all only confirms the reports that the page sends it, and only those that haven't changed since.** It confirms each of those as a host's ruling, for its reporter and at the same lawn game, unless the host's household played or it follows a denial. It changes no other game. One call gives a side at most a point for each of its reports that was sent, and says correctly how many it confirmed.
- Once a game has been reported, the only report that's taken is the other player's reply, and a host can't record another. That covers a rematch at the same lawn game.
- The hosts' desk marks a waiting report if its loser has denied one from the reporter's household, and marks no other game. Removing a player, or changing their guardian, clears the mark on nobody else's report.
- The challenges and reports that are waiting for your answer are counted correctly, for each member of your household and in total. That no member is listed twice is only tested.
- Someone who isn't on the roster can always join, unless a player has their name and house.
- "I won" is saved as that player's claim. "No, I won" and "We haven't played" each put the game in dispute, but it's only tested that the right one is saved, and so that a denial is. An answer or a ruling is refused if the game isn't as it was shown.
- "I lost" and conceding give the point to the opponent, and no other report or answer scores. A host's ruling or record gives it to the player that they named.

**Proved of the page,** for every button, including any that's added later (site/src/app.stet):
- It only sends an answer to a report or a dispute, "Take it back", "I lost", a ruling or Confirm all after someone has accepted a question. What that question says, and that it's about the same game, are only tested. Record a game is a form, and has no question unless there was a denial.

**Proved to stay hidden,** in refusals as well as replies (src/privacy.stet):
- An account that's neither on the roster nor a host's gets the same replies whoever is playing, and whatever they've played, apart from the scoreboard. If it tries to join, it's still told when its name is taken at that house.
- The roster, a player's details, your game with an opponent, the counts of what's waiting and the standings don't show a resident whether two players outside their household have an open game. That holds whoever they ask to play as. Suggestions show how many games each neighbor has begun, which can give away who has one open, but not what's being played, who claims the win, or whether it's in dispute.
- The scoreboard holds only the party's name, the score, the number of unsettled games and whether it's over.
- Your household's games and suggestions show nothing of anyone else's notes. If you're a host, your desk shows nothing of the notes of your household's opponents. The compiler checks that only two functions can read a note.

Those cover the queries that they name, and not a new one, a mutation's reply, or how long a call takes. The compiler also checks that a past denial is only looked up for a host.

**Proved of one function each.** What's passed to them is only tested:
- The rope's flag is on the leaders' side of the line, and on the line in a tie.
- Given how many games each neighbor has begun, nobody is passed over as a suggestion for someone who has had more.

**Only tested:**
- Which other deeds are allowed, the rest of the suggestions' order, the standings, and the rest of the hosts' desk. src/whole_party.tests compares these with a plain model over random afternoons, feuds, corrections, households, comebacks and changes to the roster. That includes when a ward can be added, removed or handed on, and when a household can move.
- That a report, an answer, a ruling or a record changes no other game, and that the whistle calls off only the challenges.
- That the page sends Confirm all just the reports that its question counted, and that a second press or a lost reply adds nothing to those. A report that's made again is told from the first by its time, to the millisecond.
- That a button acts for the player whom its screen names, and that disabling an account puts its household on a break.
- Who can make someone a host, invite them or disable them. It's only proved that the rank of a resident is below a host's.
- That the rules refuse what they should. src/state.tests breaks each one, and tries every change to a game's stage.
- That no route, even by refusing, shows a resident more of others' open games than those counts do, shows a name to a visitor or to an account that hasn't joined, or gives away a note, a denial, a loser's claim or an email address. src/access.tests plays a scene for each, with and without the secret.
- That a party that was saved with two players of one name and house still opens, and both can carry on. So does one from before households, with its disputes, notes, denials and results.
- The screens, including with the longest text allowed, the wording of refusals, out-of-date forms, people acting at once, lost replies and crashes.

## Ready-made parts
The page uses Stet's look, data tables, tabs, dialogs, toasts, combobox and icons. Three parts were left out in places where they might have fitted:
- Choosing a lawn game uses a row of buttons and a text field, and not a combobox, so that the usual games take one tap with no keyboard.
- People are shown by their house number and side, and not by an avatar's initials, since that's what matters here.
- The street is a map and the results are short lists, so they aren't data tables. The list of accounts is the starter's own.

## Putting it online
Stet's pages are experimental, and `stet doc KNOWN.pages` lists their known bugs.

For a hosting service, run `stet release --verify --target x86_64-linux-gnu` and then `stet deploy docker`, which adds a Dockerfile and out/backup. Ship everything in out/, and give it these settings. `stet doc DEPLOY BACKUPS` has the rest.
- HOST=0.0.0.0 serves other machines, and PORT is 8080 by default. HOSTS lists the names that people call it by, separated by commas, such as notes.example.com or a router's nas.lan or nas.fritz.box. The server refuses any other, apart from an address or a local name such as localhost.
- STET_BEHIND_PROXY=https says that a proxy in front of it handles TLS. With no proxy, as on a local network, set it to `none`. Passwords and cookies then travel unencrypted.
- DATA is the folder that it saves in, which has to be on a disk that lasts. After the first start, set DATA_THERE=1, so that it won't start empty if that disk is missing. Back it up with `out/backup --from FOLDER --to NEW_FOLDER`, and never with cp.
- ADMIN_EMAIL and ADMIN_PASSWORD add an admin. Use an address that's yours, since its mail can reset the password. If no admin can sign in, a new address adds another.
- SMTP is the mail relay's HOST:PORT, and SMTP_LOGIN is user:password@HOST if it needs a login. MAIL_FROM is the sender's address, and SITE_URL is where a mail's links lead.
