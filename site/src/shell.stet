// The frame around the screens that need an account.
import avatar { Avatar }
import icons { Icon }
import router
import widgets/shortcuts
import ../../src/account
import ../../src/recalls
import ./help_dialog { HelpDialog }
import ./keys { AppKey, app_commands }
import ./layout { Layout }
import ./scans

pub view Shell(children: view()) in Layout {
  live me = await Server.account.me()
  live retest_count = await Server.recalls.open_count()
  live section = router.segments().first() else ""
  var listener = shortcuts.Listener()
  var shows_help = false

  fn run(key: AppKey) {
    match key {
      :bench => router.push("/")
      :returns => router.push("/returns")
      :retests => router.push("/retests")
      :scrap => router.push("/scrap")
      :parts => router.push("/parts")
      :help => @shows_help = true
    }
  }

  fn hear(event: KeyEvent) {
    if scans.send_to_screen_box(event) { return }
    if @listener.press(event, app_commands) is some(key) { run(key) }
  }

  // The other benches' changes show as they happen.
  task live { await Server.follow_changes() }

  <div class="shell" on.keydown={hear(event)}>
    <header>
      <a class="brand" href="/"><Icon name={icons.plug_zap}/>"Test Parts"</a>
      <nav>
        <a href="/" aria-current={if @section == "" { "page" }}>
          <Icon name={icons.wrench}/>"Bench"
        </a>
        <a href="/returns" aria-current={if @section == "returns" { "page" }}>
          <Icon name={icons.package}/>"Returns"
        </a>
        <a href="/retests" aria-current={if @section == "retests" { "page" }}>
          <Icon name={icons.rotate_ccw}/>"Retests"
          if @retest_count > 0 { <span class="badge warning">"{@retest_count}"</span> }
        </a>
        <a href="/scrap" aria-current={if @section == "scrap" { "page" }}>
          <Icon name={icons.trash_2}/>"Scrap"
        </a>
        <a href="/parts" aria-current={if @section == "parts" { "page" }}>
          <Icon name={icons.battery_charging}/>"Parts"
        </a>
        if @me.is_lead {
          <a href="/people" aria-current={if @section == "people" { "page" }}>
            <Icon name={icons.users}/>"People"
          </a>
        }
      </nav>
      <div class="row">
        <button
          class="ghost icon wide-only"
          aria-label="Shortcuts"
          data-tip="Shortcuts"
          data-tip-keys="?"
          on.click={@shows_help = true}
        >
          <Icon name={icons.keyboard}/>
        </button>
        <a class="me" href="/account" aria-label="Your account">
          <Avatar name={@me.name}/>
          <span class="wide-only">{@me.name}<small>{@me.role.name}</small></span>
        </a>
        <button class="ghost small" on.click={Server.sign_out("/")}>"Sign out"</button>
      </div>
    </header>
    <main class="flow">children()</main>
    if @shows_help { <HelpDialog on.close={@shows_help = false}/> }
  </div>
}
