// The frames around the screens.
import avatar { Avatar }
import icons { Icon }
import router
import widgets/toasts
import ../../src/account
import ./sign_in { SignInAgain }

// Goes around every screen.
view Layout(children: view()) {
  <title>"Account for Every Box"</title>
  if Server.session_ended { <SignInAgain/> }

  // An invisible screen keeps its typing and its scroll position.
  <div class.signed-out={Server.session_ended}>children()</div>
  <toasts.ToastList/>

  // The last title wins, and the screen's may be private.
  if Server.session_ended { <title>"Sign in again"</title> }
}

// Goes around the screens that need no account.
pub view Doorway(children: view()) in Layout { <Branded>children()</Branded> }

pub view Branded(children: view()) {
  <main class="flow narrow doorway">
    <Brand/>
    children()
  </main>
}

// Goes around the screens that need an account.
pub view Shell(children: view()) in Layout {
  live me = await Server.account.me()

  task live { await Server.follow_changes() }

  <div class="shell">
    <header>
      <Brand/>
      <nav>
        <NavLink href="/" section=""><Icon name={icons.siren}/>"Open recalls"</NavLink>
        if @me.is_storekeeper or @me.ward is not none {
          <NavLink href="/closed" section="closed"><Icon name={icons.archive}/>"Closed"</NavLink>
        }
        if @me.is_storekeeper {
          <NavLink href="/wards" section="wards"><Icon name={icons.bed}/>"Wards"</NavLink>
          <NavLink href="/people" section="people"><Icon name={icons.users}/>"People"</NavLink>
        }
      </nav>
      <div class="row">
        <a class="whoami" href="/account" aria-label="Your account">
          <Avatar name={@me.name}/>
          <span class="wide-only two-lines">
            {@me.name}
            <small>{workplace(@me)}</small>
          </span>
        </a>
        <button class="ghost small" on.click={Server.sign_out("/")}>"Sign out"</button>
      </div>
    </header>
    <main class="flow">children()</main>
  </div>
}

fn workplace(me: account.Me) -> Text {
  if me.is_storekeeper { "Storeroom" } else { me.ward?.details.name else "" }
}

view Brand() {
  <a class="brand" href="/"><Icon name={icons.package_search}/>"Account for Every Box"</a>
}

// `section` is the first part of the paths that this link stands for.
view NavLink(section: Str, children: view(), ...a) {
  <a aria-current={if (router.segments().first() else "") == section { "page" }} ...>
    children()
  </a>
}
