# The Contrary Balance

A weighing puzzle for teams. An editor posts a tray of up to a dozen weights, one of which is heavy
or light, and teammates take turns loading the pans to find it. But no weight is picked in advance:
the balance gives whichever truthful answer keeps the most explanations alive. Teams are ranked by
how few weighings they need, and a review shows what each weighing ruled out. There's also a par
for each tray, team talk with suggested weighings, a league, and a page of results for each team. An
editor can mark weights "heavy if odd", "light if odd" or "sound", which makes 333 different puzzles
of par 3 or 4, and a button finds one that hasn't been used.

    ADMIN_EMAIL=you@example.com ADMIN_PASSWORD=a-long-password stet run --watch

Open http://127.0.0.1:8081, sign in as that admin, and post a tray. Others join with a mailed code,
which `stet run` prints. The server starts with no settings too, but only an admin or an editor can
post trays. Admins give out roles under People, and can demote or disable each other. The tests and
`--watch` need Node 22.15 or later, and a few tests need Chromium.

NOTES.md has the rules. To read the code, start with share/puzzle.stet,
src/balance.stet and src/inquiry.stet, which are the game itself. src/state.stet and src/rules.stet
say how saved data may change, and src/access.stet who may see it. src/privacy.stet is only a proof.
The page is in site/src/. The constants in src/par_table.stet and src/fresh.stet are worked out as the
program is built, so that no request waits for them. Stet notes that they're slow, which is about a
second.

## What's proved

An *explanation* is one way that things could be, such as "C is light". A *suspect* is a weight that
some remaining explanation names. A player has a *seat* in a game once they've been put in its order
of turns. All the proofs are about the server, and "Where those proofs stop" has their gaps.

**The balance,** in every game that can be saved (share/puzzle.stet, and balance, inquiry and review
in src/):
- Each explanation predicts what a real balance would do, whatever the weights' masses are.
- A game starts with exactly the explanations that the tray's marks allow, and with at least two
  suspects. No answer, review or win rests on any other explanation.
- At least one explanation fits all of a game's answers.
- Each answer keeps the most explanations. A tie goes to the answer that leaves more suspects, and
  then to level, left and right, in that order.
- Two games of one puzzle that begin with the same weighings get the same answers to them.
- A game is won exactly when one suspect is left. Until then, some allowed weighing can still rule
  something out.
- A review has each weighing, its answer, and exactly what it ruled out. Its counts of what the other
  answers would have kept are true.

**Playing.** This and the next two lists hold for every change that the server saves, including any
that's added later (src/state.stet and src/rules.stet):
- A game begins with the tray's puzzle and no weighings. Whoever began it goes first.
- Only the player whose turn it is can weigh, and that ends their turn. No weighing is changed, taken
  back or put under another name.
- Each weighing rules something out, so a game has fewer than 24.
- A turn is skipped only by another player in the order, and only ten minutes after it began. No two
  turns have the same number.
- Only someone who is on the team now can play its game, or be put in its order of turns.
- Whoever goes off a team is out of the order in all its open games at once, and is still listed as
  having played. That's the only change that an outsider can cause in a game.
- Nobody loses their place in the order while they're on the team, and no game lists anyone twice.
- Nobody plays one tray for two teams. Their first seat on a tray is always in their own team's game,
  while that's open and not yet won.
- A message is saved under its true writer, game and time. Only a player in the order can write, and
  only until the game ends. No message is changed or removed, and a game takes no more than 1,000.

**Teams and names:**
- Apart from its founder, nobody joins a team without asking and being let in by a member.
- A newcomer is junior to every teammate, whatever the clock says. Only they, a senior teammate or an
  editor can take them off the team.
- A request to join ends only if its asker ends it, a member of that team answers it, the team breaks
  up, or the asker's account is disabled. Answering or withdrawing one request ends no other.
- No outsider changes a team's name, and a team stays while it has a member or a game.
- Every new name, a person's or a team's, has passed the check for forbidden characters. Which ones
  that check refuses, and how a name is shown, are only tested.

**Trays:**
- Only an editor posts, changes or removes a tray, except that one closes when its time is up.
- A tray's puzzle, marks and par never change, and its closing time is never moved into the past.
- A tray takes no move from its closing time on. Once it's saved as closed, it never reopens and none
  of its games changes, whatever the clock says.
- No tray is posted while its twin is open. A twin has the same par, as many unmarked weights, and
  the same numbers of "heavy if odd" and "light if odd", either way round.

**What people are told** (privacy, access, closing, fresh, results, standings and teams in src/):
- **Teams can't see each other's work.** While a tray is open, nothing that an outsider can look up
  depends on how a team's game has gone. A member counts as an outsider until they take a seat, or
  take theirs again after leaving.
- The one exception is for someone whose own team has won that tray. Its standings and the teams'
  pages may tell them who else has won, with how many weighings and which players.
- A team's talk is given only to those who played in that game and are on the team now. Only six
  functions in src/access.stet, and the rules, can look inside a saved game or message.
- Until a tray is saved as closed, nobody is told that it has closed, or is shown its perfect game,
  another team's review, or the score of a team that hasn't won.
- A player is shown only the people who are asking to join their own team, each with their own email
  address.
- A tray's standings have the weighings of the saved games, and leave out no team that the reader may
  see. Of the teams that solved it, one with fewer weighings has a better place, and a tie shares one.
- Each row on a team's page has the weighings and the place that the reader would find in that tray's
  standings. No row is from a tray whose standings they may not see.
- A team's totals count each of its wins that the reader may see, once, and nothing else. The page
  lists five of those, or all if there are fewer, and none twice.
- A puzzle that's offered as fresh is no twin of any tray, open or closed.

**Where those proofs stop:**
- They say what can't be saved or shown. That a fair move is accepted, that a fresh puzzle is offered
  whenever one is left, and that the page draws what it's sent are only tested.
- That par is right is only tested. Twins, fresh puzzles and "on par" all go by it.
- Places are proved to be in the right order. That they're numbered 1, 1, 3 is only tested, and so are
  the league, and that a team's page lists its *latest* five wins.
- The proof that teams can't see each other's work is about looking things up. It doesn't cover the
  reply to an action, what an action copies into another table, how long a reply takes, a panic, or
  how many messages a team has. That a team has begun is no secret, and a member who is refused a
  seat learns that it has won.
- That proof leaves out four queries, of which only the list of people reads saved data.
  test/queries_are_proved.py names them, and fails if a new one is left out.
- The rules are about changes, so they don't vouch for rows that an older release saved.
- Times are the server's. See "Putting it online" for what a wrong clock does.
- They take Stet's store and sign-in on trust.

## What's checked as it runs

A change that breaks one of these is refused, and saves nothing:
- An editor takes someone off a team only by disabling their account, unless they could do it as a
  teammate.
- Disabling an account does mark it as disabled, which the proof about requests relies on.
- Only an editor sets someone else's name.
- No team takes a name that another has. Which names count as the same is only tested.

Each game's answers are also checked when it's read from the disk. A puzzle's marks are checked
whenever one is sent or read: there's one for each weight, and at least two aren't "sound". A new
build doesn't start if a saved game lists someone twice.

## What's only tested

- That a fair move is accepted and saved, once, through lost replies, races and crashes.
- That a mutation's reply gives nothing away, and that nobody can tell that a team has talked.
  Scenes are played twice with different weighings or talk, and every reply to a rival, a former
  teammate, an admin or a stranger has to be the same in both. Those scenes find new exports by
  themselves, but can't always make up a call to ask to join a team, or to set a password.
- That no other reply gives a player someone's email address, while a request waits or after it's
  answered. Those scenes are played twice too.
- That beginning a tray seats every teammate who may play, and that a player who is let back in can
  take a seat. People come, go, play and write in drawn orders, and what each sees is compared with
  a model. An older release's onlookers are tried on src/old_stores/unsaved_closings/.
- That a start unseats those who left under an older release. It's tried on src/old_stores/seated_leavers/, which is
  a store that one saved in a test.
- That a tray does close by itself, within five seconds, and stays closed through crashes. The clock
  is moved and the power is cut in drawn orders. Trays that had closed under an older release are
  tried on src/old_stores/unsaved_closings/.
- That the first screen's badges are true. They're compared with the model of comings and goings.
- That a tray with no open twin can be posted, and that the form and a refusal name the right twin.
- That par is the best possible. For every size, pan and count of marks that can be posted, it's
  compared with a search of every weighing on a second balance, and a perfect game makes it on the
  real one. That takes it that the order of the weights doesn't matter, so drawn orders are tried
  too, and on small trays the real balance is searched.
- That the fresh puzzles have par 3 or 4, vary, and leave none out. All 333 are found and posted in
  a scene, and test/longest_game.py times the offers on the built server.
- That a team's page opens for anyone who is signed in, and keeps up without reloading.
  test/longest_game.py reads one with 332 wins on the built server.
- That trays and games from before marks carry on. They're tried on src/old_stores/unmarked_trays/.
- That just the forbidden characters are refused in a name. Every character in Unicode is tried.
- That no name turns the text around it. Each screen that names someone is read with names in Hebrew,
  and with those in src/old_stores/unchecked_names/, which an older release saved. That goes by the characters on the
  page, and not by where the browser draws them.
- That a change of turn moves neither "Clear" nor "Suggest", and puts "Weigh" in no other button's
  place. A turn is ended in each way that it can be, at three widths, in Chromium.
- That no single click on People or Teams takes anyone off a team.
- That each rule refuses a bad change (src/state.tests).
- The order of the lists, the league, the accounts, and everything that the page shows.

## What to watch for

No rule can catch every look-alike name. "Owls" with a Cyrillic O is another team, and people may
share a name, so tell people apart by their addresses, and look at who is on a team before asking to
join it.

- A player who is seated and then removed has used their try, even if they never opened the tray.
- A last member who leaves ends the team.
- A disabled admin's invitations work until they're deleted.
- A turn that began on a fast clock can't be skipped until the time catches up.

Nothing stops people from telling each other a solution, or rehearsing with a second account. For a
serious contest, set `anyone_may_join` to false in share/joining.stet, and invite the players. Keep
editors and admins off the teams too. They may play, and are trusted not to win unfairly. But they
could post a tray, close it, read its perfect game and remove it, and then post it again. They could
close a tray as soon as their own team has won. And by disabling and enabling a rival, they take that
player off their team, which ends a team of one's game for good.

## Stet's parts

The page uses the starter's look, extra/data_table, icons, avatar, and the dialog, menus, tooltips
and relative_time widgets. It leaves out extra/sortable for loading the pans: order on a
pan means nothing, and a weight should keep its place on the tray so that its marks are easy to
scan. The review's grid of explanations is a drawing with nothing to sort, so it isn't a data table.
A weight's mark is one of four plain choices, so it's the browser's select, and not a combobox or a
menu. The word that a suggestion was sent isn't a toast, since on a phone a toast's × lies over
"Weigh", and then goes by itself.

## Putting it online
Stet's pages are experimental, and `stet doc KNOWN.pages` lists their known bugs.

Keep the server's clock right. Setting it back never reopens a closed tray, so **a clock that's wrongly fast closes trays for good.** Check it too before the first start on data from a release that didn't save closings, since that start goes by the clock to tell which trays had closed. Take a backup first, as that release won't start on the data afterward.

Data from before marks opens as it is. Once a tray has been posted from this release's form, the release before it won't start on that data, so take a backup first.

For a hosting service, run `stet release --verify --target x86_64-linux-gnu` and then `stet deploy docker`, which adds a Dockerfile and out/backup. Ship everything in out/, and give it these settings. `stet doc DEPLOY BACKUPS` has the rest.
- HOST=0.0.0.0 serves other machines, and PORT is 8080 by default. HOSTS lists the names that people call it by, separated by commas, such as notes.example.com or a router's nas.lan or nas.fritz.box. The server refuses any other, apart from an address or a local name such as localhost.
- STET_BEHIND_PROXY=https says that a proxy in front of it handles TLS. With no proxy, as on a local network, set it to `none`. Passwords and cookies then travel unencrypted.
- DATA is the folder that it saves in, which has to be on a disk that lasts. After the first start, set DATA_THERE=1, so that it won't start empty if that disk is missing. Back it up with `out/backup --from FOLDER --to NEW_FOLDER`, and never with cp.
- ADMIN_EMAIL and ADMIN_PASSWORD add an admin. Use an address that's yours, since its mail can reset the password. If no admin can sign in, a new address adds another.
- SMTP is the mail relay's HOST:PORT, and SMTP_LOGIN is user:password@HOST if it needs a login. MAIL_FROM is the sender's address, and SITE_URL is where a mail's links lead.
