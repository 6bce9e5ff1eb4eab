# Odds Against Evens

A block party contest between the two sides of a street. Your house number picks your team. You challenge someone from across the street to any lawn game, and the loser confirms the result. Each pair of neighbors can score only once, so the way to win is to meet more people.

- **Players** get the score as a live tug of war, three suggested opponents, a map of the street, and the standings.
- **Hosts** settle disputes, correct or record results, add neighbors who have no phone, and blow the final whistle.
- **A television** can show /big-screen, which needs no account.

NOTES.md has the rules, and the questions that the brief left open.

## Running it
It's written in Stet, and needs Node 22.15 or later for its tests and for `--watch`.

    ADMIN_EMAIL=you@example.com ADMIN_PASSWORD=… stet run --watch    # serves http://127.0.0.1:8081
    stet test
    stet prove

The admin is the first host, and names others under Host, Party, People. Admins can demote or disable each other. The server also starts with no settings, but then nobody can settle a dispute. People join with a code that's mailed to them, which `stet run` prints. To make joining invitation-only, edit share/joining.stet. A data folder holds one contest, so use a new one for the next party.

Start reading at share/game.stet and src/moves.stet, which say how a game goes. src/state.stet has the saved data and its rules, and src/access.stet says who may see and do what. The other files in src/ export what the screens in site/src/ call.

## What's proved, and what's tested
Proved for every mutation, and also checked on every change:
- Only the loser, or a host who isn't playing in the game, confirms a win. Only such a host changes a confirmed result.
- Nobody but its two players and the hosts can touch a game, and nobody reports or disputes in another's name.
- A player can't replace a reported game with a rematch, or erase their opponent's claim to it.
- No new game is reported after the final whistle.
- A new game is between an odd house and an even one.

Checked on every change: a player who has a game stays on their side, only you and the hosts change your details, nobody writes a note in another's name, and only a host names the party or blows the whistle. With the first of those checks in place, it's proved that **any two neighbors have at most one confirmed game between them, and two from the same side have none.**

Proved of one function each. Fetching their rows and showing their answers is only tested:
- Given the games, each side's score is the number that it has won and had confirmed.
- The rope's flag is on the leaders' side of the line, and on the line in a tie.
- Given who has met whom, and who isn't on a break, suggestions are unmet neighbors from across the street. There are three, unless fewer are left. Their order is only tested.
- A player's moves, in src/moves.stet, always allow a first report, and the loser's confirmation of it.
- Only two functions can read a note on a dispute. One gives it just to its owner, and the other just to a host who isn't playing in that game.

Everything else is only tested: the screens and their figures, the standings, the wording of refusals, out-of-date screens, people acting at once, lost replies, crashes, and that no reply gives away a note or an email address. Signing in comes from Stet's libraries.

## Ready-made parts
The page uses Stet's look, data tables, tabs, dialogs, toasts, combobox and icons. Three parts were left out in places where they might have fitted:
- Choosing a lawn game uses a row of buttons and a text field, and not a combobox, so that the usual games take one tap with no keyboard.
- People are shown by their house number and side, and not by an avatar's initials, since that's what matters here.
- The street is a map and the results are short lists, so they aren't data tables. The list of accounts is the starter's own.

## Putting it online
Stet's pages are experimental, and `stet doc KNOWN.pages` lists their known bugs.

For a hosting service, run `stet release --verify --target x86_64-linux-gnu` and then `stet deploy docker`, which adds a Dockerfile and out/backup. Ship everything in out/, and give it these settings. `stet doc DEPLOY BACKUPS` has the rest.
- HOST=0.0.0.0 serves other machines, and PORT is 8080 by default. HOSTS lists the names that people call it by, separated by commas, such as notes.example.com or a router's nas.lan or nas.fritz.box. The server refuses any other, apart from an address or a local name such as localhost.
- STET_BEHIND_PROXY=https says that a proxy in front of it handles TLS. With no proxy, as on a local network, set it to `none`. Passwords and cookies then travel unencrypted.
- DATA is the folder that it saves in, which has to be on a disk that lasts. After the first start, set DATA_THERE=1, so that it won't start empty if that disk is missing. Back it up with `out/backup --from FOLDER --to NEW_FOLDER`, and never with cp.
- ADMIN_EMAIL and ADMIN_PASSWORD add an admin. Use an address that's yours, since its mail can reset the password. If no admin can sign in, a new address adds another.
- SMTP is the mail relay's HOST:PORT, and SMTP_LOGIN is user:password@HOST if it needs a login. MAIL_FROM is the sender's address, and SITE_URL is where a mail's links lead.
