// A player's own team, and the others that there are.
import avatar { Avatar }
import widgets/dialog
import ../../share/names { set_apart }
import ../../src/teams { Applicant, MyTeam, OtherTeam, Teammate }
import ./layout { Field, Shell }
import ./words

view TeamsScreen() at "/teams" in Shell {
  live mine = await Server.teams.mine()
  live others = await Server.teams.others()

  <title>"Teams"</title>
  <h1>"Teams"</h1>
  <div class="columns">
    <div>
      if @mine is some(team) { <MyTeamCard team={team}/> } else { <StartForm/> }
    </div>
    <div class="stack">
      <h2>
        if @mine is none { "Or join one" } else { "The competition" }
      </h2>
      if @others.is_empty() {
        <p class="empty">"There are no other teams yet."</p>
      } else if @mine is none {
        <p class="muted">
          "If you ask to join a team, its members will see your email address while your request waits."
        </p>
      }
      <ul class="list other-teams">
        for team in @others { <OtherTeamRow team={team} may_ask={@mine is none}/> }
      </ul>
    </div>
  </div>
}

view StartForm() {
  <form class="card" on.submit={await Server.teams.start(form)}>
    <h2>"Start a team"</h2>
    <p class="muted">"You can play on your own, or let others in when they ask."</p>
    <Field label="Team name" name="name" required autocomplete="off"/>
    <button class="primary">"Start the team"</button>
  </form>
}

view MyTeamCard(team: MyTeam) {
  fn leave() {
    detail =
      "You'll lose your seat in the team's games, and can't play those trays for another team."
    if await dialog.confirm("Leave {set_apart(team.name)}?", detail: detail, accept: "Leave") {
      await Server.teams.leave()
    }
  }

  <div class="card stack">
    <div class="row">
      <h2><a href="/teams/{team.id}">{team.name}</a></h2>
      <button class="ghost small end" on.click={await leave()}>"Leave the team"</button>
    </div>
    <ul class="list members" tabindex="-1">
      for member in team.members { <MemberRow member={member}/> }
    </ul>
    if team.applicants.is_empty() {
      <p class="muted">
        "Others can ask to join from this screen, and any of you can let them in."
      </p>
    } else {
      <h3>"Asking to join"</h3>
      <ul class="list applicants">
        for applicant in team.applicants { <ApplicantRow applicant={applicant}/> }
      </ul>
    }
  </div>
}

view MemberRow(member: Teammate) {
  fn remove() {
    question = "Remove {set_apart(member.name)}?"
    detail =
      "They'll lose their seat in the team's games, and can't play those trays for another team."
    if await dialog.confirm(question, detail: detail, accept: "Remove", is_destructive: true) {
      await Server.teams.remove(member.id)
    }
  }

  <li>
    <Avatar name={member.name}/>
    <div>{member.name}</div>
    if member.is_me { <span class="badge">"You"</span> }
    if member.may_remove {
      <button class="ghost small" aria-label="Remove {member.name}" on.click={await remove()}>
        "Remove"
      </button>
    }
  </li>
}

view ApplicantRow(applicant: Applicant) {
  <li>
    <Avatar name={applicant.name}/>
    <div>
      <span>{applicant.name}</span><small id="email-{applicant.id}">{applicant.email}</small>
    </div>
    <button
      class="ghost small"
      aria-label="Turn {applicant.name} away"
      aria-describedby="email-{applicant.id}"
      on.click={await Server.teams.turn_away(applicant.id)}
    >
      "Turn away"
    </button>
    <button
      class="primary small"
      aria-label="Let {applicant.name} in"
      aria-describedby="email-{applicant.id}"
      on.click={await Server.teams.let_in(applicant.id)}
    >
      "Let in"
    </button>
  </li>
}

view OtherTeamRow(team: OtherTeam, may_ask: Bool) {
  <li>
    <div>
      <strong><a href="/teams/{team.id}">{team.name}</a></strong>
      <small>{words.name_list(team.members)}</small>
    </div>
    if team.has_asked {
      <span class="badge warning">"Waiting to be let in"</span>
      <button class="ghost small" on.click={await Server.teams.stop_asking()}>"Withdraw"</button>
    } else if may_ask {
      <button
        class="small"
        aria-label="Ask to join {team.name}"
        on.click={await Server.teams.ask_to_join(team.id)}
      >
        "Ask to join"
      </button>
    }
  </li>
}
