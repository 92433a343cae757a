// What the screens share.
import avatar { Avatar }
import icons { Icon }
import router
import widgets/dialog
import widgets/toasts
import ../../src/account
import ./sign_in { SignInAgain }

// Goes around every screen.
pub view Layout(children: view()) {
  <title>"Parish directory"</title>
  if Server.session_ended { <SignInAgain/> }

  // An invisible screen keeps its typing and its scroll position.
  <div class.signed-out={Server.session_ended}>children()</div>
  <dialog.ConfirmDialog/>
  <toasts.ToastList/>

  // The last title wins, and the screen's may be private.
  if Server.session_ended { <title>"Sign in again"</title> }
}

// Goes around the screens that need no account.
pub view Doorway(children: view()) in Layout {
  <main class="flow narrow doorway">children()</main>
}

// Goes around the screens that do.
pub view Shell(children: view()) in Layout {
  live me = await Server.account.me()
  live name = @me.name else "Admin"

  // What someone has just hidden leaves the screens that are open.
  task live { await Server.follow_changes() }

  <div class="shell">
    <header>
      <a class="brand" href="/"><Icon name={icons.church}/><span>{@me.parish}</span></a>
      <nav>
        <a href="/" aria-current={current("")}><Icon name={icons.contact}/>"Directory"</a>
        if @me.name is not none {
          <a href="/listing" aria-current={current("listing")}>
            <Icon name={icons.shield_check}/>"My listing"
          </a>
        }
        if @me.role is not :member {
          <a href="/roll" aria-current={current("roll")}><Icon name={icons.users}/>"Roll"</a>
          <a href="/booklet" aria-current={current("booklet")}>
            <Icon name={icons.book_open}/>"Booklet"
          </a>
        }
        if @me.role is not :member or @me.is_clergy {
          <a href="/waiting" aria-current={current("waiting")}>
            <Icon name={icons.user_check}/>"Waiting"
          </a>
        }
        if @me.role is :admin {
          <a href="/accounts" aria-current={current("accounts")}>
            <Icon name={icons.key_round}/>
            "Accounts"
          </a>
        }
      </nav>
      <div class="row">
        <a href="/account" aria-label="Your account" title={@name}><Avatar name={@name}/></a>
        <button class="ghost small" on.click={Server.sign_out("/")}>"Sign out"</button>
      </div>
    </header>
    <main class="flow">children()</main>
  </div>
}

fn current(segment: Str) -> Text? {
  if (router.segments().first() else "") == segment { "page" } else { none }
}

// An input and its label. If what's typed is refused, Stet puts the reason after the label, inside
// the div.
pub view Field(label: Str, ...input) {<div><label>{label} <input .../></label></div>}

// This isn't an email field, which would refuse a sign-in name.
pub view LoginField(is_first: Bool = false) {
  <Field
    label="Email or sign-in name"
    name="email"
    inputmode="email"
    required
    autocomplete="username"
    autocapitalize="none"
    spellcheck="false"
    autofocus={is_first}
  />
}

pub view SearchField(label: Str, placeholder: Str, edit text: Text) {
  <input type="search" aria-label={label} placeholder={placeholder} value={edit @text}/>
}

pub view FormDialog(title: Str, on.close, children: view()) {
  <dialog.Dialog class="form-dialog" aria-label={title} on.close={on.close()}>
    <h2>{title}</h2>
    children()
  </dialog.Dialog>
}

pub view Buttons(accept: Str, on.cancel) {
  <footer>
    <button class="primary">{accept}</button>
    <button type="button" on.click={on.cancel()}>"Cancel"</button>
  </footer>
}
