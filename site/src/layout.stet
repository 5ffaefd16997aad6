// What the screens share.
import avatar { Avatar }
import icons { Icon }
import router
import widgets/dialog
import widgets/tooltips
import ../../src/account
import ../../src/teams
import ./sign_in { SignInAgain }

// Goes around every screen.
pub view Layout(children: view()) {
  <title>"The Contrary Balance"</title>
  if Server.session_ended { <SignInAgain/> }

  // An invisible screen keeps its typing and its scroll position.
  <div class.signed-out={Server.session_ended}>children()</div>

  // The last title wins, and the screen's may be private.
  if Server.session_ended { <title>"Sign in again"</title> }
}

// Goes around the screens that a visitor may use.
pub view VisitorShell(children: view()) in Layout { <main class="flow narrow">children()</main> }

// Goes around the screens that need an account.
pub view Shell(children: view()) in Layout {
  live name = await Server.account.my_name()
  live is_editor = await Server.account.is_editor()
  live team = await Server.teams.mine()
  live applicant_count = @team?.applicants.size else 0
  live section = router.segments().first() else "trays"

  task live { await Server.follow_changes() }

  <div class="shell">
    <header>
      <a class="brand" href="/"><Icon name={icons.scale}/>"The Contrary Balance"</a>
      <nav>
        <a href="/" aria-current={if @section == "trays" { "page" }}>
          <Icon name={icons.weight}/>
          "Trays"
        </a>
        <a href="/teams" aria-current={if @section == "teams" { "page" }}>
          <Icon name={icons.users}/>
          "Teams"
          if @applicant_count > 0 {
            <span class="badge warning" title="Asking to join">"{@applicant_count}"</span>
          }
        </a>
        <a href="/league" aria-current={if @section == "league" { "page" }}>
          <Icon name={icons.trophy}/>
          "League"
        </a>
        <a href="/how-to-play" aria-current={if @section == "how-to-play" { "page" }}>
          <Icon name={icons.book_open}/>
          "Guide"
        </a>
        if @is_editor {
          <a href="/people" aria-current={if @section == "people" { "page" }}>
            <Icon name={icons.contact}/>
            "People"
          </a>
        }
      </nav>
      <div class="row">
        <a href="/account" aria-label="Your account" data-tip={@name}><Avatar name={@name}/></a>
        <button class="ghost small" on.click={Server.sign_out("/")}>"Sign out"</button>
      </div>
    </header>
    <main class="flow">children()</main>
    <dialog.ConfirmDialog/>
    <tooltips.Tooltips/>
  </div>
}

// An input and its label. If what's typed is refused, Stet puts the reason after the label, inside
// the div.
pub view Field(label: Str, ...input) {<div><label>{label} <input .../></label></div>}
