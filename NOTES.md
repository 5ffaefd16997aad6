# Notes

## Rules that must always hold

### The balance
- Some explanation that the tray's marks allow fits every answer that a team has been given. No
  answer, review or win rests on one that they don't allow.
- The balance gives an answer that keeps the most explanations. Of answers that keep equally many,
  it gives the one that leaves more weights under suspicion, so a tie never hands a team the win.
  After that the order is: level, left pan sinks, right pan sinks. So the same weighings, in the same
  order, always get the same answers, whoever makes them.
- A team wins when, and only when, all the explanations that are left name the same weight. It
  needn't know whether that one is heavy or light.
- A weighing whose answer is already known is refused, and costs nothing. So every weighing rules
  something out, and every game ends.
- A weighing is never changed, taken back or lost, and none is made after the win. Whoever comes and
  goes, it stays under its maker's name, and the standings still list them.

### Trays
- A tray's puzzle, with its marks, never changes once it's posted. Its par is the fewest weighings
  that can win.
- A tray's closing time is never moved into the past, and it takes no move from that time on. Once
  an editor has closed it, or anyone has been shown its results, it's closed everywhere and for good,
  whatever the clock does, and even after a restart.
- No tray is posted while its twin is open, and a puzzle that's offered as fresh is no twin of any
  tray, open or closed. Two trays are twins if they have the same par, as many unmarked weights, and
  the same numbers of "heavy if odd" and "light if odd", either way round. Order, pans and the number
  of sound weights don't matter.

### Teams, seats and turns
- Nobody joins a team unless they asked to and one of its members let them in.
- A request to join ends only by its asker's own act, by the answer of a member of that team, when
  that team breaks up, or when the asker's account is disabled.
- A team plays a tray once, and nobody plays it for two teams, even if they change teams. Nobody gets
  a first seat in a game that has been won.
- A player keeps their place in the order of turns while they stay on the team, and no game waits
  for them once they're off it. No game lists anyone twice.
- Only the player whose turn it is can weigh.
- A change of turn never puts "Weigh" under a click that was meant for another button.

### Results
- A team that needed fewer weighings is ranked higher. Teams that needed equally many share a place.
- A team's page agrees with each tray's standings, on weighings and on place. It lists or counts an
  open tray only for someone who may see that tray's standings, and for anyone else it's as if the
  team hadn't solved it yet. Its totals count no tray twice, and include every tray that's listed.

### Who sees and does what
- A **visitor** can only sign in, join, or reset a password.
- A **player** sees the trays, the teams and who is on them, and the results of closed trays. They
  start or join a team, and play with it.
- An **editor** also posts, rewords, closes and removes trays, and invites and disables players.
  They may play, and see no more of a game than anyone. An **admin** also gives out roles.
- While a tray is open, a team's game is seen and changed only by those who have a seat in it and
  are on the team now. Everyone else is an outsider, even a team that has finished, or someone who
  has left, been removed or been disabled. An outsider sees no score until they've solved the tray
  themselves, though anyone can see how many teams have begun it.
- A team's talk is only ever seen by those who played in that game, and only while they're on the
  team, even after the tray closes.
- A team's members see the email address of someone who is asking to join it, and only while that
  request waits. No other player gets it.

### Names and saved data
- No name, new or already saved, turns another name, an address or the page's own words back to
  front.
- A release opens the data that any earlier one saved, with the same teams, games and results.

## Other rules that a user would notice

### Posting and closing a tray
- A tray has at least three weights, and at least two of them are under suspicion. It has a mark for
  each weight, or no marks at all. An unmarked weight may be odd either way, and a sound one can go
  on the pans.
- A title has up to 60 characters, and a note up to 300.
- The form keeps what was entered when a tray is refused, and a weight that's taken off with the
  slider and put back has its mark again. On a phone, the summary and par are above the Post button.
- Before posting, the form names a twin: the open one that closes first, or else the one that closed
  last, with a warning that its reviews give the puzzle away. A closed twin doesn't block posting, and
  a removed one counts for nothing.
- "Find a fresh puzzle" is for editors. It fills in the weights, marks and pans with a puzzle of par
  3 or 4, and changes nothing else. That's no twin of the form's puzzle unless no other is left, and
  while there's a choice it's no near copy of that or of the newest tray. With none left, it says so
  and leaves the form alone. It answers within two seconds and holds up no player. An offer isn't
  reserved, so two editors may be given the same one.
- A tray closes at the time that its editor chose, or when an editor closes it early. For up to five
  seconds after its time, it may still be shown as open, with no results.
- A tray can only be removed if no team has begun it.

### Teams and people
- A person is on one team at a time, and asks to join one at a time. Before they ask, the page tells
  them that the team will see their email address.
- A member can leave, or remove a teammate who joined after them. The page asks first, and warns that
  a tray can't be played for another team.
- "Disable" asks first, with the person's name and address. It warns that they'll go off their team,
  that enabling them won't put them back, and that a team with nobody left ends for good. "Enable"
  asks nothing.
- A team whose last member has gone can't be joined. If it has begun any tray, its name, its results
  and its page stay. Otherwise its name is free again, and its page says "There's no such team."
- On People, an address has a line of its own, under the name. Deleting an invitation there ends its
  link and frees its address.

### Names
- A person's name has up to 100 characters, and a team's up to 40. Neither may be blank.
- A new name is refused if it holds a control character (tabs included), any line break, U+202A to
  U+202E, U+2066 to U+2069, U+FFF9 to U+FFFC, U+2800 or U+1D159. The form says "That name has a
  character that can't be used." by the field, even if it's too long as well, and keeps what was
  entered.
- A saved name that has those is shown without U+202A to U+202E and U+2066 to U+2069, and with a
  space for each control character or line break. A name in Hebrew or Arabic keeps its own direction.
- A team can't take another's name, whatever its capitals, extra spaces or invisible characters, and
  something in its name has to show.

### Seats
- Beginning a tray seats every teammate who hasn't played it for another team. Whoever began goes
  first, and the rest follow in the order that they joined. A later teammate can take a seat at the
  back, until the win. After it they're told only that their team has solved the tray, and their one
  try isn't used.
- When someone goes off a team on their turn, the next player's begins, with a fresh ten minutes. If
  nobody is left, the game waits for a member to take a seat.
- Someone who is let back in is an outsider until they take a seat again or the tray closes. The
  tray's page tells them that they've played it, and to take their seat, won or not. That seat is at
  the back, and can be taken after the win.
- Someone whose try was with a team that they're now off is told so, with its name, on an open tray's
  page, and as "Played for Owls" on the first screen. Otherwise that screen says "Your team has begun"
  to a member with no seat in their team's game, won or not.
- If an older release saved an open game with someone who is still off the team when the server
  starts, they drop out then, and any fresh ten minutes count from then.
- Someone whom an older release let look on after the win has used their try. They see the game and
  the standings whenever they're on that team, but never the talk.

### At the balance
- Both pans hold the same number of weights, and at least one. An editor may limit how many fit.
- A player can pass their turn. Once a turn has waited ten minutes, any teammate can skip it.
  Neither counts as a weighing.
- A weighing clears everyone's pans, so that they see its answer. Any other change of turn leaves
  them loaded.
- "Clear" and "Suggest" stay where they are when the turn changes, for whatever reason, on a phone
  too. "Weigh" has a place of its own, which is empty on other people's turns, and takes one click.
- Any player in a game can suggest a weighing, or write up to 500 characters to the others, until the
  game ends. The latest 50 messages are shown beside the balance, once a second person has played,
  and stay there if only one is left. A game's talk holds 1,000, and after that the team can still
  weigh.
- A tray's page names each weight's mark in words, whoever opens it and however far their game has
  got. The summary counts the marks, and leaves out a count of nought.
- A weight that's grey on the tray, by its mark or by the weighings so far, stays grey on a pan while
  a weighing is being loaded. The first screen's card greys only those that are marked sound.
  Once a weighing has its answer, the picture of it has every weight in gold.
- Counts of explanations are out of those that the marks allow. A review's chart draws the others
  differently from those that a weighing ruled out.

### Standings, the league and a team's page
- A team that hasn't solved a tray when it closes gets no place.
- Closed trays are listed in the order of their closing times, and the league covers the last ten.
  It ranks teams by how many of those they solved, and then by how few weighings over par they needed.
- From 320 pixels up, the league and a tray's standings show all their columns without scrolling
  sideways. A long name wraps, and none of it is lost.
- A team's name, in the league and on the Teams page, leads to its page, which anyone who is signed
  in can open, and which keeps up without reloading. It counts every tray that the team has solved,
  and how many were on par, and lists the five with the latest closing times, or says "No results
  yet." Of two that close together, the one that was posted later is first. A place on an open tray
  has "so far" after it.
