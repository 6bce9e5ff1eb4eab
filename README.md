# Odds Against Evens

This is a web app for a block party, at which the two sides of a street play each other. Your house number picks your team. You play someone from across the street at any lawn game, and the loser confirms the result. Each pair of neighbors can score only once, so the way to win is to meet more people.

Players see the score as a tug of war, and are suggested opponents whom they haven't met. A player can add up to eight others from their house, such as children, and play as them from one phone. A host settles disputes, adds neighbors who have no phone, and blows the final whistle. A television can show the score at /big-screen, which needs no account.

## Try a party
You need Stet. Start the server from this folder, and leave it running:

    ADMIN_EMAIL=host@example.com ADMIN_PASSWORD=practice-party DATA=tmp/practice stet run

Then open http://127.0.0.1:8080, and be each of three people in turn. To change places, open your account at the top right, and press **Sign out**.

1. **Ann joins.** Press **Create an account**, enter `ann@example.com`, the name `Ann` and the password `practice-party`, and press **Join**. No mail is sent while you practice, so the server prints her code, under "Your code to join". Enter that, and press **Join** again. Give the house number `1`, press **Join the Odds**, and sign out.
2. **Bo joins** in the same way, as `bo@example.com`. He gives the house number `2`, and presses **Join the Evens**.
3. **Bo reports a win.** Ann is suggested to him, so press **Play** on her card, then **Kubb**, and then **I won**. That scores nothing yet. Sign out.
4. **Ann confirms it.** Sign in as her, and press **Yes, Bo won** and then **Give them the point**. The rope moves, and says "Evens lead by 1". Sign out.
5. **The host ends the party.** Sign in as `host@example.com`, with the password `practice-party`. Go to **Host** and then **Party**, and press **Blow the whistle** and then **End it**. **Scores** now says "Evens win by 1!"

Stop the server with Ctrl-C. To start over, delete tmp/practice.

## Host a real party
Put the app online, as the last section says, with your own address and password for the admin. Without one, nobody can settle a dispute. A data folder holds one party, so use a new one each time. The admin is the first host, and names others under Host, Party, People.

Disputes, and wins that their losers haven't answered, wait under Host, To settle. **Confirm all** gives the unanswered ones to their reporters in one go. You can also record a game that two people tell you about, and correct any result under All games. The final whistle calls off the open challenges and stops new games, until you resume play. Games that were already reported can still be answered and settled, and the winner is only declared once they all are.

A host has to know these limits:
- **Anyone who makes an account and gives a house number sees the roster,** with the children's names, houses and descriptions. Nothing checks that they live there. Even without joining, they can learn that a name is taken at a house. To make joining invitation-only, edit share/joining.stet.
- **If you play, name a second host.** Nobody rules on their own household's games, so one of those can hold up the result until a player gives way.
- **The app can't know who is who.** Two players can't have the same name at the same house, but under another name or number, or with a second account, one person can score twice against a neighbor. Players can be made up, too, so look over the roster before you press Confirm all.
- **You're warned of a win whose loser has answered "We haven't played" to that household.** The warning follows a removed player's name and house, so someone who comes back as "Kit B", or was renamed just before their removal, starts with none. In a party that an earlier release saved, some older denials may not be known.
- **Hosts are trusted.** They can rule on their own side's games, blow the whistle and disable an opponent, and admins can demote or disable each other. A host could even remove their own child, add them again with nobody to look after them, and then rule on their games.
- **Suggestions show how many games each neighbor has begun.** On a quiet street, that can give away who has one open.
- **Delete the data folder and its backups afterward.** They can still hold the text of a deleted note, and the name and house of a removed player.
- **Confirm all is refused above about 10,000 waiting reports,** or fewer if their lawn games have long names, since the server takes requests of up to 2 MB.

## What's proved, and what's only tested
A proof covers every input, and a test covers only those that it tries. These proofs are about entries on the roster, and not people. They take Stet's word for the store, for signing in and for who is calling, and they don't cover a call that crashes.

**The three rules of the brief are proved** for every change that the server can make, including any that's added later, and are also checked before each one is saved.
1. Two neighbors produce at most one point between them, even if both report at once or they try another game.
2. Games within one side never count.
3. Only the loser or a host can confirm a win. Whoever looks after the loser counts as the loser, and nobody confirms a win for their own household.

**These are proved and checked in the same way** (src/state/):
- A reported game can be taken back or thrown out, but never swapped for a different lawn game, and no player erases their opponent's claim to a win. Only a host changes a confirmed result, and no new game starts after the whistle.
- Only its two players, whoever looks after them and the hosts can touch a game. Only you, whoever looks after you and the hosts can change your details.
- Everyone in a household has one house, so nobody plays for both sides. No change gives two players one name at one house. These rest on two checks that are made on every call: that whoever adds a player has an account, and that a sign-up or an invitation doesn't rename a player.
- A saved denial is never forgotten. A household keeps those against a player who leaves it, and a removed player's pass to whoever comes to have their name and house.

**These are proved of the calls that the page makes today:**
- Each side's score is the number of confirmed games that it has won.
- You're suggested three different neighbors from across the street who aren't on a break and have no game with you, unless fewer are left.
- Before the whistle, a first report between opposite sides is always taken. Its loser can always confirm or dispute it, if it's still as they saw it.
- Before a host gives the point on a challenge, a waiting report or Record a game, the server insists on a warning if the loser has denied that household.
- Confirm all changes only the reports that it's sent, and only if they haven't changed, don't follow a denial, and aren't the host's household's.
- The page doesn't send an answer to a report, a loss, "Take it back", a ruling or Confirm all until someone has accepted a question.

**These are proved of the queries that src/privacy.stet names,** though not of how long they take:
- An account that's neither on the roster nor a host's learns nothing about who is playing.
- A resident isn't shown how an open game between two people outside their household stands, or what's being played. Only the suggestions can show that there is one.
- Your household's games show nobody else's notes on a dispute, and a host's desk doesn't show their household's opponents'.

**Everything else is only tested.** That includes what the screens and their questions say, that a button acts for the player that it names, and that the page sends Confirm all the reports that it counted. It includes that "We haven't played" is saved as a denial, the standings, which spellings count as one name, who can make someone a host, and that no other reply gives away a name, a note or a denial. The tests also compare the server with a plain model over random afternoons, break each rule on purpose, and try people acting at once, lost replies, crashes and older parties' data.

## Working on it
Run `stet test` and `stet prove`. The tests need Node 22.15 or later, and those of the layout need Chromium. With Node, `stet run --watch` rebuilds as you edit, and serves http://127.0.0.1:8081.

NOTES.md has the rules in full, and AGENTS.md says where things are in the code.

## Ready-made parts
The page uses Stet's look, data tables, tabs, dialogs, toasts, combobox and icons. Three parts were left out in places where they might have fitted:
- Choosing a lawn game uses a row of buttons and a text field, and not a combobox, so that the usual games take one tap with no keyboard.
- People are shown by their house number and side, and not by an avatar's initials, since that's what matters here.
- The street is a map and the results are short lists, so they aren't data tables. The list of accounts is the starter's own.

## Putting it online
Stet's pages are experimental, and `stet doc KNOWN.pages` lists their known bugs.

For a hosting service, run `stet release --verify --target x86_64-linux-gnu` and then `stet deploy docker`, which adds a Dockerfile and out/backup. Ship everything in out/, and give it these settings. `stet doc DEPLOY BACKUPS` has the rest.
- HOST=0.0.0.0 serves other machines, and PORT is 8080 by default. HOSTS lists the names that people call it by, separated by commas, such as notes.example.com or a router's nas.lan or nas.fritz.box. The server refuses any other, apart from an address or a local name such as localhost.
- STET_BEHIND_PROXY=https says that a proxy in front of it handles TLS. With no proxy, as on a local network, set it to `none`. Passwords and cookies then travel unencrypted.
- DATA is the folder that it saves in, which has to be on a disk that lasts. After the first start, set DATA_THERE=1, so that it won't start empty if that disk is missing. Back it up with `out/backup --from FOLDER --to NEW_FOLDER`, and never with cp.
- ADMIN_EMAIL and ADMIN_PASSWORD add an admin. Use an address that's yours, since its mail can reset the password. If no admin can sign in, a new address adds another.
- SMTP is the mail relay's HOST:PORT, and SMTP_LOGIN is user:password@HOST if it needs a login. MAIL_FROM is the sender's address, and SITE_URL is where a mail's links lead.
