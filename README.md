# The Contrary Balance

A weighing puzzle for teams. An editor posts a tray of up to a dozen weights, one of which is heavy
or light, and teammates take turns loading the pans to find it. But no weight is picked in advance:
the balance gives whichever truthful answer keeps the most explanations alive. Teams are ranked by
how few weighings they need, and a review shows what each weighing ruled out. There's also a par
for each tray, team talk with suggested weighings, and a league.

    ADMIN_EMAIL=you@example.com ADMIN_PASSWORD=a-long-password stet run --watch

Open http://127.0.0.1:8081, sign in as that admin, and post a tray. Others join with a mailed code,
which `stet run` prints. The server starts with no settings too, but only an admin or an editor can
post trays. Admins give out roles under People, and can demote or disable each other. The tests and
`--watch` need Node 22.15 or later, and a few tests need Chromium.

NOTES.md has the rules, and the open questions. To read the code, start with share/puzzle.stet,
src/balance.stet and src/inquiry.stet, which are the game itself. src/state.stet and src/rules.stet
say how saved data may change, and src/access.stet who may see it. The page is in site/src/.

## What's proved

For every game that can be saved:
- At least one explanation fits all of its answers.
- No other answer to a weighing would have kept more explanations, and the balance doesn't concede
  a win when an answer that keeps as many would put it off.
- Two games of one puzzle that begin with the same weighings have the same answers to them.
- It's won exactly when all the explanations that fit name one weight.
- A review's "ruled out" is exactly what fitted before a weighing and doesn't after it.

Those all rest on a few lines that say which answer an explanation predicts. They're only tested,
against a model that adds up real masses.

For every mutation, including any that's added later (src/state.stet):
- A weighing is added only by the player whose turn it is, while the tray is open, and ends their
  turn. None is changed, taken back or put under another name. A turn isn't taken from someone in
  under ten minutes, unless they've gone off the team.
- Only someone who is on a team now can move its game on, or write in it. All that anyone else can
  do to it is take those who have gone out of the order of turns.
- Whoever goes off a team is out of the order of turns in all its open games at once, and only a
  member is put into one. If it was the leaver's turn, the next player's ten minutes start then. The
  game still lists them as having played.
- Nobody gets seats with two teams on one tray, or a seat in a game that isn't their team's.
- Nobody joins a team without asking and being let in by one of its members.
- Only an editor posts or changes a tray. Its puzzle never changes, and it never reopens.
- A message is saved only in its writer's name and game.

For the functions that queries use:
- Only five functions in src/access.stet, and the rules, can look inside a saved game or message.
  One unseats those who have gone, and gives the game back sealed. The others give a game only to
  someone who has had a seat in it and is on its team now, unless its tray has closed. They give a
  message only to such a person, even then. While a tray is open they give scores only to such a
  person whose game is won, and only those of teams that have won too.
- A team that solved a tray in fewer weighings gets a better place number, and a tie the same one.

## What's only tested

- That a fair move is accepted and saved, once, through lost replies, races and crashes.
- That no query passes on what it shouldn't. Scenes are played twice with different weighings or
  talk, and every reply to a rival, a former teammate, an admin or a stranger has to be the same in
  both.
- That a player who is let back in sees and does nothing until they take a seat, and that they can
  take one. People come, go and play in drawn orders, and what each sees is compared with a model.
- That a start unseats those who left under an older release. It's tried on src/old_data/, which is
  a store that one saved in a test.
- That par is the best possible. It's compared with a search of every weighing for up to seven
  weights, and with answers worked out by hand for roomy pans and for pans of one.
- The scores that are fed to the ranking, the order of the lists, the league, who may remove a
  teammate, the accounts, and everything that the page shows.

Nothing stops people from telling each other a solution, or rehearsing with a second account. For a
serious contest, set `anyone_may_join` to false in share/joining.stet, and invite the players.

## Stet's parts

The page uses the starter's look, extra/data_table, icons, avatar, and the dialog, menus, toasts and
relative_time widgets. It leaves out extra/sortable for loading the pans: order on a pan means
nothing, and a weight should keep its place on the tray so that its marks are easy to scan. The
review's grid of explanations is a drawing with nothing to sort, so it isn't a data table.

## Putting it online
Stet's pages are experimental, and `stet doc KNOWN.pages` lists their known bugs.

For a hosting service, run `stet release --verify --target x86_64-linux-gnu` and then `stet deploy docker`, which adds a Dockerfile and out/backup. Ship everything in out/, and give it these settings. `stet doc DEPLOY BACKUPS` has the rest.
- HOST=0.0.0.0 serves other machines, and PORT is 8080 by default. HOSTS lists the names that people call it by, separated by commas, such as notes.example.com or a router's nas.lan or nas.fritz.box. The server refuses any other, apart from an address or a local name such as localhost.
- STET_BEHIND_PROXY=https says that a proxy in front of it handles TLS. With no proxy, as on a local network, set it to `none`. Passwords and cookies then travel unencrypted.
- DATA is the folder that it saves in, which has to be on a disk that lasts. After the first start, set DATA_THERE=1, so that it won't start empty if that disk is missing. Back it up with `out/backup --from FOLDER --to NEW_FOLDER`, and never with cp.
- ADMIN_EMAIL and ADMIN_PASSWORD add an admin. Use an address that's yours, since its mail can reset the password. If no admin can sign in, a new address adds another.
- SMTP is the mail relay's HOST:PORT, and SMTP_LOGIN is user:password@HOST if it needs a login. MAIL_FROM is the sender's address, and SITE_URL is where a mail's links lead.
