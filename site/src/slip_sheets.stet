// Slips that have just been issued. Printing the screen gives a page for each, and nothing else.
import browser { window }
import icons { Icon }
import locale
import router
import widgets/dialog
import ../../src/slips { Printout, Sheet }

const unprinted_warning = "Leave without printing? These slips can't be shown again."

pub view SlipSheets(printout: Printout, on.done) {
  var site = printout.site else window.origin
  var is_printed = false

  task guard_leaving {
    run while not @is_printed

    await router.ask_before_leaving(unprinted_warning)
  }

  <title>"Slips"</title>
  <header class="screen-only">
    <hgroup>
      <h1>{printout.sheets.size.with_noun("slip", "slips")}</h1>
      <p>"Print now, since a code is never shown again. Hand each slip to its own adult."</p>
    </hgroup>
    <button
      on.click={
        if @is_printed or await dialog.confirm(unprinted_warning, accept: "Leave") {
          await on.done()
        }
      }
    >
      "Back to the roll"
    </button>
    <button
      class="primary"
      autofocus
      on.click={
        @is_printed = true
        Window.print()
      }
    >
      <Icon name={icons.printer}/>
      "Print"
    </button>
  </header>
  <div class="slips light">
    for sheet in printout.sheets {
      <SlipSheet parish={printout.parish} site={@site} sheet={sheet}/>
    }
  </div>
}

view SlipSheet(parish: Str, site: Str, sheet: Sheet) {
  <article class="slip">
    <p class="parish">{parish}</p>
    <h2 class.long={sheet.name.char_count() > 40}>{sheet.name}</h2>
    <p>"You can choose how you're listed in the parish directory."</p>
    <dl>
      <dt>"Website"</dt>
      <dd>"{site.strip_suffix("/") else site}/slip"</dd>
      <dt>"Code"</dt>
      <dd class="code">{sheet.code}</dd>
      <dt>"Sign-in name"</dt>
      <dd class="code">{sheet.sign_in_name}</dd>
      <dt>"Expires"</dt>
      <dd>{locale.date_time(sheet.expires_at, :long)}</dd>
    </dl>
    <ol>
      <li>"Go to the website. Type the code, and choose a password."</li>
      <li>"Write down the recovery code that you're shown."</li>
      <li>"Sign in with your sign-in name and password. You'll see a six-digit number."</li>
      <li>
        "Tell that number to a volunteer or one of the clergy, face to face or by phone. It can't be whoever printed this, or anyone who lives with you."
      </li>
      <li>"Once they've typed it in, open My listing and choose."</li>
    </ol>
    <p>"The code works once, so keep it to yourself. If it doesn't work, ask for a new slip."</p>
  </article>
}
