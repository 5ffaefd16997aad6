# Reviews

## 2027-01-09, at f299caa

Two bugs, both about what a team's name may hold. None was found in the balance, the scores, or who
can see a game.

### Bugs

**1. A team can take another's name by adding an invisible character, or have a name that shows
nothing.**
- Input: with "Owls" taken, other players use "Start a team" with `Owls` + U+FFF9, `Owls` + U+FFFC,
  `Owls` + U+2800 (the braille blank), U+202E + `slwO`, and U+2800 alone.
- Right answer: all five are refused. NOTES.md says "A team can't take another's name, whatever its
  capitals, extra spaces or invisible characters, and something in its name has to show."
- What it did: all five were accepted. Once they and the Owls had played a tray, the league in
  Chromium had five rows that read "Owls", and one with no name. The first screen gave the winners
  as "Owls and Owls". Someone who asks to join the wrong one shows it their email address.

**2. One team's name can turn other teams' names, and the page's own words, back to front.**
- Input: the teams `Ants` + U+202E (right-to-left override), "Foxes" and "Owls" each win an unmarked
  dozen in three weighings, and an editor closes it.
- Right answer: the first screen gives the winners as "Ants, Foxes, and Owls", or else that name is
  refused. No player should be able to change how a rival's result reads.
- What it did: the winners were drawn as "AntsslwO dna ,sexoF ,", and no editor can rename a team.
  Likewise, the review of the team U+202E + `slwO` read ".rap no ,sgnihgiew 3 ni ti dnuof Owls".

### For the owner to decide

Each of these was tried, and could hurt someone. README.md or NOTES.md allows the first six.
- **A player can lose their try without ever opening the tray.** Ann lets Di into the Owls, begins a
  tray, and removes her. Di has then "played for Owls", and can't play it for any other team.
- **A team of one can be ended for good.** An editor disabled and enabled the Foxes' only member,
  who then couldn't rejoin, finish the game or use the name "Foxes" again. A last member who leaves
  loses the team and its name too, and the question before leaving doesn't say that.
- **An editor can win with the answer in hand.** One posted a tray, closed it, read its perfect game,
  removed it and posted it again. They won on par and closed it at once, as the only winner. Nothing
  was left to show the first posting.
- **A second account can rehearse,** and gets the same answers as the real team will.
- **A member who joins after the win reads "No results yet." on their own team's page,** while "Take
  a seat" tells them that the team has solved the tray. This is NOTES.md's open question.
- **A clock that's wrongly fast closes trays for good.** In a scene, ten seconds of a clock that was
  200 hours ahead ended a week's tray, and putting the clock right didn't bring it back.
- **On a phone, one long name pushes every team's figures out of sight in the league.** At 390
  pixels, "Donaudampfschifffahrtsgesellschaft" cuts off "Solved" and hides "Over par".
- **Offline, the form for posting shows the last puzzle's par beside the new puzzle.** It read "12
  weights, 1 to a pan · par 3", where par is 6. A notice that the page was out of date came within
  ten seconds, and the par was right once it was back online.
- **"Team" with England's flag and "Team" with Scotland's count as one name,** so the second is refused.

### What else was tried, and held

- On the built server, five teams played 148 drawn trays, with 1,664 weighings and three kills.
  Every par, answer, refusal, league table and team page agreed with a separate model.
- Eight weighings at once for one turn, made-up ids and cursors, a visitor's call, a full talk,
  joining with an invited address, and an editor inviting an invited admin again.
- In Chromium: double clicks on Post, Begin, Weigh, Pass, Skip, Let in and Turn away; Skip after ten
  real minutes; rewording, closing and removing; reload and Back on the form; being disabled in
  mid-game; nine tabs at once; a league of 60 teams; the form from 320 to 932 pixels wide; and the
  team's page and the grey weights on a phone.
- A rival's open page made no request and got no data while a team weighed and talked.

Data from older releases, and damaged data files, weren't tried.

## 2027-01-09, a second look, at 9a81229

This looked where the review above didn't: at accounts and mail, upgrades, damaged data, slow
networks and large contests. It found one bug. The code hasn't changed, so the two above still stand.

### Bugs

**1. A stranger can show on the People page under someone else's email address.**
- Input: Ed joins as "Ed Smith", with ed.smith@example.com. A stranger uses "Create an account" with
  their own address, moc.elpmaxe@htims.de, and the name `Ed Smith ` + U+202E (right-to-left
  override). An admin opens People to give Ed a role.
- Right answer: the stranger's row shows their real address, or else that name is refused. NOTES.md
  lets people share a name, so the address is all that tells an admin who is who.
- What it did: in Chromium, both rows read "Ed Smith (ed.smith@example.com)", and looked the same.
  One click on the stranger's "Make admin" gave them the role, with no question asked. They then
  disabled the first admin.
- This is a person's name, where bug 2 above is a team's. An exact copy needs an address that's
  still one when it's read backward. A team's "Asking to join" list showed the real address.

### For the owner to decide

Each of these was tried, and could hurt someone.
- **A click that's meant for "Suggest" can make the team's weighing.** On Bo's turn, Ann loads A
  against B to suggest it, and Bo passes. Her pans stay loaded, and "Weigh" takes the very place
  where "Suggest" was, on a phone too. Her click, 0.15 seconds after the pass, made that weighing,
  which counts against the team and can't be taken back.
- **"Disable" asks no question, and "Enable" doesn't undo it.** One click took a player off their
  team in mid-game. With the review above's team of one, a slip on People ends that team for good.
- **An admin's invitations outlive them.** One invited a new address as an admin, and was then
  disabled. The link still worked, and gave that role. People does list it as "admin, invited".
- **A turn that began on a fast clock can't be skipped until the real time catches up.** In a scene,
  the clock was five hours ahead for one weighing, and was then put right. The next turn couldn't be
  skipped after half an hour, and could after five more hours.

### What else was tried, and held

- **Upgrades:** four older releases (354ee5f, 41232b7, d3bc364 and 0fc37ff) each saved three drawn
  histories of 900 steps. Today's build opened all twelve, with the same league, final standings and
  reviews, and play went on. A tab left open across an upgrade either worked or asked for a reload.
  Going back to a release from before marks was refused, and lost nothing.
- **Damaged data:** each file was removed, emptied, cut short and given a wrong bit. The server kept
  every result or refused to start, but for a journal that was cut in half after a kill. That started
  with 4 of 12 wins, and logged a warning. A second server on the folder was refused, and a link to
  the folder worked. With the folder replaced while in use, a post was refused.
- **Size:** 298 teams of one made 35,760 weighings on twelve trays, beside a team of 100. The lists
  of trays, the league, the standings and a team's page each took under 20 ms. In races, a closing
  kept exactly the wins that had been accepted, and one name or twin was accepted just once.
- **Accounts and mail:** joining twice, capitals in an address or a code, a weak password, a disabled
  person's invitation, and someone else signing in on an ended session. A refused or stalled mail
  held up no other, and an invitation got through a relay that was down and a kill.
- **In Chromium:** typing in the talk on a slow network, jumping between two games by history, two
  editors rewording at once, double clicks on People, a question that's overtaken before it's
  answered, removing trays while paging, a restart under an open game, and Hebrew and Arabic names.

A full disk, `stet release` and out/backup weren't tried.
