// The reviews that everyone may read once a tray has closed.
import icons { Icon }
import ../../share/names { set_apart }
import ../../src/review { Review }
import ../../src/trays { ShownTray }
import ./layout { Shell }
import ./outcome { Outcome }
import ./rounds { Rounds }
import ./weights { MarksLine }

view TeamReviewScreen(id: Text, team_id: Text) at "/trays/{id}/teams/{team_id}" in Shell {
  live tray = await Server.trays.one(id)
  live team = await Server.review.of_team(id, team_id)

  <ReviewPage tray={@tray} who={@team.team_name} review={@team.review}/>
}

view ParReviewScreen(id: Text) at "/trays/{id}/par" in Shell {
  live tray = await Server.trays.one(id)
  live review = await Server.review.of_par(id)

  <ReviewPage tray={@tray} who="A perfect player" review={@review}/>
}

view ReviewPage(tray: ShownTray, who: Str, review: Review) {
  <title>"{set_apart(who)} on {tray.wording.title}"</title>
  <hgroup>
    <h1>{who}</h1>
    <p><a href="/trays/{tray.id}"><Icon name={icons.arrow_left}/>" {tray.wording.title}"</a></p>
  </hgroup>
  <MarksLine puzzle={tray.puzzle}/>
  <Outcome tray={tray} who={who} review={review}/>
  <Rounds title="What each weighing ruled out" puzzle={tray.puzzle} review={review}/>
}
