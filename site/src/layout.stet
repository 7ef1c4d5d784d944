// What all the screens share, whether or not anyone is signed in.
import icons { Icon }
import widgets/dialog
import widgets/toasts
import widgets/tooltips
import ./scans
import ./sign_in { SignInAgain }

// Goes around every screen.
pub view Layout(children: view()) {
  <title>"Test Parts"</title>
  if Server.session_ended { <SignInAgain/> }

  // An invisible screen keeps its typing and its scroll position.
  <div class.signed-out={Server.session_ended} on.mount={scans.guard_toasts()}>
    children()
    <dialog.ConfirmDialog/>
    <toasts.ToastList/>
    <tooltips.Tooltips/>
  </div>

  // The last title wins, and the screen's may be private.
  if Server.session_ended { <title>"Sign in again"</title> }
}

// Goes around the screens that need no account.
pub view Doorway(children: view()) {
  <main class="flow narrow doorway">
    <hgroup>
      <p class="wordmark"><Icon name={icons.plug_zap}/>"Test Parts"</p>
      <p>"Known-good chargers, batteries and remotes for the returns bench."</p>
    </hgroup>
    children()
  </main>
}

pub view DoorwayLayout(children: view()) in Layout { <Doorway>children()</Doorway> }

// An input and its label. If what's typed is refused, Stet puts the reason after the label, inside
// the div.
pub view Field(label: Str, ...input) {<div><label>{label} <input .../></label></div>}
