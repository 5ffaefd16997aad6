# Notes

## Open questions about the spec

- Should a player's loaded pans outlast a teammate's weighing? "Loaded pans stay loaded" when the turn
  changes, but the balance can only show an answer on pans that have been cleared. So they stay for
  every other change of turn, and a weighing clears them.

## Rules that must always hold

### The balance
- Some explanation that the tray's marks allow fits every answer that a team has been given. No
  answer, review or win rests on one that they don't allow.
- Par is the fewest weighings that can win, on every tray that can be posted.
- The balance gives an answer that keeps the most explanations. Of answers that keep equally many,
  it gives the one that leaves more weights under suspicion, so a tie never hands a team the win.
  After that the order is: level, left pan sinks, right pan sinks.
- The same weighings, in the same order, always get the same answers, whoever makes them.
- A team wins when, and only when, all the explanations that are left name the same weight. It
  needn't know whether that one is heavy or light.
- A weighing is never changed or taken back, and none is made after the win.
- A weighing whose answer is already known is refused, and costs nothing. So every weighing rules
  something out, and every game ends.

### Playing
- Only the player whose turn it is can weigh, and only while the tray is open.
- A change of turn never puts "Weigh" under a click that was meant for another button.
- A game never waits for the turn of someone who is off the team.
- While someone stays on the team, they keep their place in the order of turns. No game lists
  anyone twice.
- A team plays a tray once. Nobody plays a tray for two teams, even if they change teams.
- Nobody gets a first seat in a game that has been won.
- No weighing is lost when people come and go. It stays under the name of whoever made it, and the
  standings still list them.
- Nobody joins a team unless they asked to and one of its members let them in.
- A request to join ends only by its asker's own act, by the answer of a member of that team, when
  that team breaks up, or when the asker's account is disabled.
- A team that needed fewer weighings is ranked higher. Teams that needed equally many share a place.
- Each row on a team's page agrees with that tray's standings, on weighings and on place. Its totals
  count no tray twice, and include every tray that's listed.

### Names and saved data
- No name, new or already saved, turns another name, an address or the page's own words back to
  front.
- Everything that was saved before still opens, with the same teams, games and results.

### Who sees and does what
- A **visitor** can only sign in, join, or reset a password.
- A **player** sees the trays, the teams and who is on them, and the results of closed trays. They
  start or join a team, and play with it.
- While a tray is open, nobody sees a team's weighings but those who are playing in that game, not
  even a team that has finished. Nobody sees its score either, until they've solved the tray
  themselves. Anyone can see how many teams have begun it.
- A team's page lists or counts an open tray only for someone who may see that tray's standings. For
  anyone else, even a member with no seat in the game, it's as if the team hadn't solved it yet.
- While a tray is open, nobody sees or changes a team's game unless they're on that team now.
  Someone who has left, been removed or been disabled gets no more of it than any outsider.
- A team's talk is only ever seen by those who played in that game, and only while they're on the
  team, even after the tray closes.
- A team's members see the email address of someone who is asking to join it, and only while that
  request waits. No other player gets it.
- An **editor** also posts, rewords, closes and removes trays, and invites and disables players.
  There's no secret for an editor to know, so they may play, and see no more of a game than anyone.
- An **admin** is an editor who also gives out roles.
- A tray's puzzle, with its marks, never changes once it's posted, and its closing time is never
  moved into the past. It takes no move from that time on.
- A closed tray never reopens, whatever the clock does. Once an editor has closed it, or anyone has
  been shown its results, it's closed everywhere, even after a restart.
- No tray is posted while its twin is open. Two trays are twins if they have the same par, as many
  unmarked weights, and the same numbers of "heavy if odd" and "light if odd", or those two numbers
  swapped. Order, pans and the number of sound weights don't matter.
- A puzzle that's offered as fresh is never a twin of any tray that there is at that moment.

## Other rules that a user would notice

- A tray has at least three weights, and at least two of them are under suspicion.
- An editor may mark any weight "heavy if odd", "light if odd" or "sound". An unmarked one may be
  odd either way, and sound ones can go on the pans. A tray has a mark for each weight, or else no
  marks at all, as an older release's trays do.
- Changing the number of weights in the form keeps the marks of those that remain. A weight that's
  taken off and put back has its mark again, so dragging the slider too far loses nothing.
- A tray's page names each weight's mark in words, whoever opens it and however far their game has
  got. The summary counts the marks, and leaves out a count of nought.
- A weight that's grey on the tray, by its mark or by the weighings so far, stays grey on a pan while
  a weighing is being loaded. The first screen's card greys only those that are marked sound.
  Once a weighing has its answer, the picture of it has every weight in gold.
- On a phone, the form for posting has the summary and par above its Post button.
- Counts of explanations are out of those that the marks allow. A review's chart draws the others
  differently from those that a weighing ruled out.
- Before posting, the form names an open twin, or else the twin with the latest closing time, and
  warns that its reviews give the puzzle away. Only an open one blocks posting, and a removed one
  counts for nothing. Twins that an older release left open carry on, and the form names the one
  that closes first.
- When a tray is refused, the form keeps what was entered.
- "Find a fresh puzzle" is for editors. It fills in the weights, marks and pans with a puzzle of par
  3 or 4, and changes nothing else. That's no twin of the form's puzzle unless no other is left, and
  while there's a choice it's no near copy of that or of the newest tray. With none left, it says so
  and leaves the form alone. It answers within two seconds and holds up no player.
- An offer isn't reserved, so two editors may be given the same one.
- Both pans hold the same number of weights, and at least one. An editor may limit how many fit.
- A tray closes at the time that its editor chose, or when an editor closes it early. A team that
  hasn't solved it by then gets no place. A tray can only be removed if no team has begun it.
- For up to five seconds after its closing time, a tray may still be shown as open, with no results.
  Closed trays are listed, and counted for the league, in the order of their closing times.
- The first start on data from a release that saved no closings closes each tray whose time has
  passed. If the clock is behind one just then, that tray stays open until the clock gets there.
- A person is on one team at a time, and asks to join one at a time. A team may have one member.
- People may share a name. Before someone asks to join a team, the page tells them that it will see
  their email address.
- A new name, a person's or a team's, is refused if it holds a control character (tabs included),
  any line break, U+202A to U+202E, U+2066 to U+2069, U+FFF9 to U+FFFC, U+2800 or U+1D159. The form
  says "That name has a character that can't be used." by the field, and keeps what was entered.
- An older name that has those still works. It's shown without U+202A to U+202E and U+2066 to U+2069,
  and with a space for each control character or line break.
- A name in Hebrew or Arabic keeps its own direction, and leaves its neighbours in theirs.
- On People, an address has a line of its own, under the name.
- A team can't take another's name, whatever its capitals, extra spaces or invisible characters, and
  something in its name has to show. Names that only look alike, as in another alphabet, are allowed.
- A member can leave, or remove a teammate who joined after them. Disabling an account takes it off
  its team.
- "Disable" asks first, with the person's name and address. It warns that they'll go off their team,
  that enabling them won't put them back, and that a team with nobody left ends for good. "Enable"
  asks nothing.
- Someone who goes off a team drops out of the order of turns on each open tray. If it was their
  turn, the next player's begins, with a fresh ten minutes. If nobody is left, the game waits for a
  member to take a seat.
- If they're let back in, they may take a seat again, at the back, even after the win. Until they
  do, or the tray closes, they see no more of the game than any member who has no seat. The tray's
  page tells them that they've played it, and to take their seat again, won or not.
- If an older release saved an open game with someone who is off the team, they drop out when the
  server starts, and any fresh ten minutes count from then. Someone who was already back on the
  team by then keeps their place in the order.
- The question before leaving or removing warns that a tray can't be played for another team. An
  open tray's page then says so, and names the team that they played for.
- The first screen says "Played for Owls" to someone whose try was with a team that they're now off.
  Otherwise it says "Your team has begun" to a member with no seat in their team's game, won or not.
- A team whose last member has gone can't be joined. Its results stay. If it has none, its name is
  free again.
- Beginning a tray seats every teammate who hasn't played it for another team. Whoever began goes
  first, and the rest follow in the order that they joined. A later teammate can take a seat at the
  back, until the win. After it they're told only that their team has solved the tray, and their one
  try isn't used.
- Someone whom an older release let look on after the win has used their try. They see the game and
  the standings whenever they're on that team, but never the talk.
- A player can pass their turn. Once a turn has waited ten minutes, any teammate can skip it.
  Neither counts as a weighing.
- "Clear" and "Suggest" stay where they are when the turn changes, for whatever reason, on a phone
  too. "Weigh" has a place of its own, which is empty on other people's turns, and takes one click.
- Loaded pans stay loaded when a turn is passed or skipped, or its player goes. A weighing clears
  everyone's, so that they see its answer.
- Any player in a game can write to the others or suggest a weighing, until the game ends. The
  latest 50 messages are shown beside the balance, once a second person has played, and stay there
  if only one is left.
- A game's talk holds 1,000 messages and suggestions. After that the team can still weigh.
- The league covers the last ten trays to close. It ranks teams by how many of those they solved,
  and then by how few weighings over par they needed.
- From 320 pixels up, the league and a tray's standings show all their columns without scrolling
  sideways. A long name wraps, and none of it is lost.
- A team's name, in the league and on the Teams page, leads to its page, which anyone who is signed
  in can open. That counts every tray that the team has ever solved, and how many were on par, and
  lists the five with the latest closing times. Of two that close together, the one that was posted
  later is first. A tray that it began and didn't solve is left out.
- A team's page keeps up without reloading, and a place on an open tray has "so far" after it. With
  nothing to list, it says "No results yet." It stays after the last member has gone, if the team
  has begun any tray, and otherwise says "There's no such team."
