// Slips that have just been issued. Printing the screen gives a page for each, and nothing else.
import browser { window }
import icons { Icon }
import locale
import router
import widgets/dialog
import ../../src/contacts { Contact }
import ../../src/slips { Printout, Sheet }

const unprinted_warning = "Leave without printing? These slips can't be shown again."

pub view SlipSheets(printout: Printout, on.done) {
  var site = printout.site else window.origin
  var is_printed = false

  task guard_leaving {
    run while not @is_printed

    await router.ask_before_leaving(unprinted_warning)
  }

  <title>"Slips"</title>
  <header class="screen-only">
    <hgroup>
      <h1>{printout.sheets.size.with_noun("slip", "slips")}</h1>
      <p>"Print now, since a code is never shown again. Hand each slip to its own adult."</p>
      <p>"“Whom to call” has only names and numbers that are allowed into the booklet."</p>
    </hgroup>
    <button
      on.click={
        if @is_printed or await dialog.confirm(unprinted_warning, accept: "Leave") {
          await on.done()
        }
      }
    >
      "Back to the roll"
    </button>
    <button
      class="primary"
      autofocus
      on.click={
        @is_printed = true
        Window.print()
      }
    >
      <Icon name={icons.printer}/>
      "Print"
    </button>
  </header>
  <div class="slips light">
    for sheet in printout.sheets {
      <SlipSheet parish={printout.parish} site={@site} sheet={sheet}/>
    }
  </div>
}

// A name that's very long is set smaller, to keep its slip to one page.
type Length = usual | long | longest

fn length_of(name: Str) -> Length {
  match name.char_count() {
    0..=40 => :usual
    41..=70 => :long
    else => :longest
  }
}

view SlipSheet(parish: Str, site: Str, sheet: Sheet) {
  <article class="slip">
    <p class="parish {length_of(parish).name}">{parish}</p>
    <h2 class={length_of(sheet.name).name}>{sheet.name}</h2>
    <p>"You can choose how you're listed in the parish directory."</p>
    <dl>
      <dt>"Website"</dt>
      <dd>"{site.strip_suffix("/") else site}/slip"</dd>
      <dt>"Code"</dt>
      <dd class="code">{sheet.code}</dd>
      <dt>"Sign-in name"</dt>
      <dd class="code {length_of(sheet.sign_in_name).name}">{sheet.sign_in_name}</dd>
      <dt>"Expires"</dt>
      <dd>{locale.date_time(sheet.expires_at, :long)}</dd>
    </dl>
    <ol>
      <li>"Go to the website. Type the code, and choose a password."</li>
      <li>"Write down the recovery code that you're shown."</li>
      <li>"Sign in with your sign-in name and password. You'll see a six-digit number."</li>
      <li>
        "Tell that number to a volunteer or one of the clergy, face to face or by phone. It can't be whoever printed this, or anyone who lives with you."
      </li>
      <li>"Once they've typed it in, open My listing and choose."</li>
    </ol>
    <WhomToCall contacts={sheet.contacts}/>
    <p>"The code works once, so keep it to yourself. If it doesn't work, ask for a new slip."</p>
  </article>
}

view WhomToCall(contacts: List<Contact>) {
  <section class="contacts">
    <h3>"Whom to call"</h3>
    if contacts.is_empty() {
      <p>"Ask at the parish office who can vouch for you."</p>
    } else {
      <ul>
        for i, contact in contacts key i {
          <li>
            <span class={length_of(contact.name).name}>{contact.name}</span>
            if contact.phone is some(phone) { " " <strong>{phone}</strong> }
          </li>
        }
      </ul>
    }
  </section>
}
