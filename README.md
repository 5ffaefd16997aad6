# The Contrary Balance

The Contrary Balance is a web app for running a weighing puzzle between teams. An editor posts a
tray of up to twelve weights, one of which is too heavy or too light. Teammates take turns loading
the pans of a balance to find it, and the team that needs the fewest weighings wins.

No weight is picked in advance. The app keeps every *explanation* that still fits, such as "C is
light", and the balance gives the truthful answer that keeps the most of them. So luck never helps.
*Par* is the fewest weighings that can win a tray.

## Play a first game

You need Stet, and Node 22.15 or later. Start the server from this folder:

    ADMIN_EMAIL=you@example.com ADMIN_PASSWORD=a-long-password stet run --watch

1. Open http://127.0.0.1:8081, and sign in with that address and password.
2. Click **Post a tray**, enter the title "Monday", and click **Post the tray**. It has twelve
   weights, and its par is 3.
3. Click **Teams**, enter the name "Owls", and click **Start the team**. A team can be one person.
4. Click **Trays**, then **Monday**, and then **Begin**.
5. Make these three weighings. Use the arrows under a weight to put it on a pan, and click **Weigh**.

   | Left pan | Right pan | Answer               | Explanations left |
   |----------|-----------|----------------------|-------------------|
   | A B C D  | E F G H   | The left pan sinks.  | 8                 |
   | E I J K  | A F G H   | The pans stay level. | 3                 |
   | B        | C         | The pans stay level. | 1                 |

   The page says "It's D, and it's heavy" and "Owls found it in 3 weighings, on par."
6. Read the review under **Your weighings**, which shows what each weighing ruled out.
7. Click **Edit**, **Close the tray now** and **Close it**. Anyone who is signed in can now click
   **Owls** in the standings to read that review, or click **See a perfect game**.

Other people click **Create an account**, and enter a mailed code, which `stet run` prints. They
start a team or ask to join one. An admin can make them editors under **People**.

For a different puzzle, an editor can mark weights "heavy if odd", "light if odd" or "sound", or
click **Find a fresh puzzle**. The app's **Guide** explains the game, and NOTES.md has every rule.

## What's proved

`stet prove` proves the following about the server. A player has a *seat* in a game once they've been
put in its order of turns. Two trays are *twins* if they have the same par, as many unmarked
weights, and the same numbers of heavy and light marks, either way round.

**The balance is fair.**
- Some explanation that the marks allow always fits every answer, as it would on a real balance.
- Each answer keeps the most explanations, and on one puzzle the same weighings get the same answers.
- A team wins exactly when the explanations that are left name one weight. Until then, some weighing
  can still rule something out, and no game takes as many as 24 weighings.
- A review shows exactly what each weighing ruled out.

**No change that the server saves breaks these rules.**
- Only the player whose turn it is can weigh, and no weighing is changed or taken back. Only another
  player in the game can skip a turn, and only after ten minutes.
- Only a team's present members play its games. Whoever goes off the team is at once out of the
  order of turns in its open games, and is still listed as having played.
- Nobody plays a tray for two teams, or gets a first seat after the win.
- A message is saved under its true writer and time, and is never changed.
- Apart from its founder, nobody joins a team without asking and being let in. Only they, a teammate
  who joined earlier or an editor can take them off it. A request ends only if its asker ends it, that
  team answers it or breaks up, or the asker is disabled.
- Only an editor posts, changes or removes a tray, though it closes by itself. Its puzzle never
  changes, it takes no move from its closing time on, and it never reopens.
- No tray is posted while its twin is open.
- Every new name has passed the check for forbidden characters.

**People are shown only what they may see.**
- While a tray is open, nothing that an outsider can look up depends on how a team's game has gone. A
  member without a seat counts as an outsider. The one exception is that a team that has won is told
  who else has, with how many weighings and which players.
- A team's talk is given only to those who played in that game and are still on the team.
- A player is shown only the requests to join their own team, each with its asker's own address.
- The standings go by the saved games, and leave out no team that the reader may see. Fewer weighings
  give a better place, and a tie shares one. A team's page agrees with them, and counts each win once.
- A puzzle that's offered as fresh is no twin of any tray, open or closed.

**The proofs have limits.**
- They take Stet's store and sign-in on trust, and go by the server's clock.
- The rules are about changes, so they don't vouch for rows that an older release saved.
- The proof that teams can't see each other's work is about looking things up. It doesn't cover the
  reply to an action, what an action copies into another table, how long a reply takes, a panic, or
  how many messages a team has. That a team has begun is no secret, and a member who is refused a
  seat learns that it has won.
- That proof also leaves out four queries, which test/queries_are_proved.py names. Of those, only the
  list of people reads saved data.

**A few rules are checked on every change, and not proved.** No team takes another's name. Only an
editor sets someone else's name. An editor who isn't their senior teammate takes someone off a team
only by disabling their account, and that does mark it as disabled. Saved games and marks are also
checked as they're read.

## What's only tested

`stet test --scripts` runs the tests, a few of which need Chromium. They alone cover these things:
- A fair move is accepted and saved once, through lost replies, races and crashes.
- Par is the best possible on every tray that can be posted. Twins and "on par" rely on that.
- A tray with no open twin can be posted, and all 333 fresh puzzles can be found.
- A tray closes by itself within five seconds, and stays closed through crashes.
- Beginning a tray seats every teammate who may play, and someone who is let back in can sit again.
- The reply to an action gives away nothing of a rival's game or talk, and no other reply gives a
  player someone's address. These tests can't always make up a call to post a tray, to ask to join a
  team or to set a password.
- The right characters are refused in a name, the right names count as the same, and no name turns
  the text around it. That last test reads the page's characters, and not where they're drawn.
- Places are numbered 1, 1, 3, the league adds up, and a team's page lists its latest five wins.
- Data from four older releases, in src/old_stores/, opens and plays on.
- Accounts work, lists are in order, and each screen shows what it should, as in the game above.

## What to watch for

No rule can catch every look-alike name. "Owls" with a Cyrillic O is another team, and people may
share a name, so tell people apart by their addresses, and look at who is on a team before asking to
join it.

- A player who is seated and then removed has used their try, even if they never opened the tray.
- A last member who leaves ends the team.
- Any admin can demote or disable another. A disabled admin's invitations work until they're deleted.
- A turn that began on a fast clock can't be skipped until the time catches up.

Nothing stops people from telling each other a solution, or rehearsing with a second account. For a
serious contest, set `anyone_may_join` to false in share/joining.stet, and invite the players. Keep
editors and admins off the teams too. They may play, and are trusted not to win unfairly. But they
could post a tray, close it, read its perfect game and remove it, and then post it again. They could
close a tray as soon as their own team has won. And by disabling and enabling a rival, they take that
player off their team, which ends a team of one's game for good.

## Putting it online

Stet's pages are experimental, and `stet doc KNOWN.pages` lists their known bugs.

Keep the server's clock right. Setting it back never reopens a closed tray, so **a clock that's
wrongly fast closes trays for good.**

For a hosting service, run `stet release --verify --target x86_64-linux-gnu` and then `stet deploy docker`, which adds a Dockerfile and out/backup. Ship everything in out/, and give it these settings. `stet doc DEPLOY BACKUPS` has the rest.
- HOST=0.0.0.0 serves other machines, and PORT is 8080 by default. HOSTS lists the names that people call it by, separated by commas, such as notes.example.com or a router's nas.lan or nas.fritz.box. The server refuses any other, apart from an address or a local name such as localhost.
- STET_BEHIND_PROXY=https says that a proxy in front of it handles TLS. With no proxy, as on a local network, set it to `none`. Passwords and cookies then travel unencrypted.
- DATA is the folder that it saves in, which has to be on a disk that lasts. After the first start, set DATA_THERE=1, so that it won't start empty if that disk is missing. Back it up with `out/backup --from FOLDER --to NEW_FOLDER`, and never with cp.
- ADMIN_EMAIL and ADMIN_PASSWORD add an admin. Use an address that's yours, since its mail can reset the password. If no admin can sign in, a new address adds another.
- SMTP is the mail relay's HOST:PORT, and SMTP_LOGIN is user:password@HOST if it needs a login. MAIL_FROM is the sender's address, and SITE_URL is where a mail's links lead.

### Upgrading

Take a backup first, since an older release may not start on the data afterward. One from before
closings were saved won't, and nor will one from before marks, once a tray has been posted from the
form.

Check the clock before the first start on data that has no saved closings. That start closes each
tray whose time has passed, and leaves the rest open until the clock gets there. A new build
also doesn't start if a saved game lists someone twice.

## Reading the code

Start with share/puzzle.stet, src/balance.stet and src/inquiry.stet, which are the game itself.
src/state.stet has the saved tables, src/rules.stet and src/game_rules.stet say how each may change,
and src/access.stet says who may see and do what. The page is in site/src/, and AGENTS.md says how to
work here. Stet notes that two constants are slow to work out. They add about a second to a build,
so that no request waits for them.

The page uses the starter's look, extra/data_table, icons, avatar, and the dialog, menus, tooltips
and relative_time widgets. It leaves out extra/sortable, since a weight should keep its place on the
tray, and order on a pan means nothing. The review's grid has nothing to sort, so it isn't a data
table. A mark is one of four plain choices, so it's a select and not a combobox. The word that a
suggestion was sent isn't a toast, whose × would lie over "Weigh" on a phone.
