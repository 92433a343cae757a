// What someone sees as they join by slip.
import ../../src/slip_passwords { Keys }
import ../../src/witnesses
import ./layout { Doorway, Field }

view UseSlip() at "/slip" in Doorway {
  var keys: Keys? = none

  <title>"Join with a slip"</title>
  if @keys is some(shown) {
    <KeysCard keys={shown}/>
    return
  }

  <h1>"Join with a slip"</h1>
  <form class="card" on.submit={@keys = await Server.slip_passwords.set_first(form)}>
    <CodeField label="Code on your slip"/>
    <Field
      label="Choose a password"
      name="password"
      type="password"
      required
      autocomplete="new-password"
    />
    <button class="primary">"Set password"</button>
    <a href="/">"I've done this already"</a>
  </form>
}

view Recover() at "/recover" in Doorway {
  var keys: Keys? = none

  <title>"Use your recovery code"</title>
  if @keys is some(shown) {
    <KeysCard keys={shown}/>
    return
  }

  <h1>"Use your recovery code"</h1>
  <form class="card" on.submit={@keys = await Server.slip_passwords.recover(form)}>
    <Field
      label="Sign-in name"
      name="sign_in_name"
      required
      autocomplete="username"
      autocapitalize="none"
      spellcheck="false"
    />
    <CodeField label="Recovery code"/>
    <Field
      label="New password"
      name="password"
      type="password"
      required
      autocomplete="new-password"
    />
    <button class="primary">"Set password"</button>
    <p class="muted">
      "If you've lost the code too, ask a volunteer to take you off the roll, add you again and print a new slip."
    </p>
    <a href="/">"Back"</a>
  </form>
}

view CodeField(label: Str) {
  <Field
    label={label}
    name="code"
    required
    autocomplete="off"
    autocapitalize="none"
    spellcheck="false"
    data-never-store=""
  />
}

view KeysCard(keys: Keys) {
  <h1>"Your password has been set"</h1>
  <div class="card stack">
    <p>"Your sign-in name" <strong class="key">{keys.sign_in_name}</strong></p>
    <p>"Your recovery code" <strong class="key recovery">{keys.recovery_code}</strong></p>
    <p>
      "Write both down, and keep them to yourself. This code isn't shown again, and it replaces any earlier one. If you forget your password, it's the only way to set another."
    </p>
    // Someone else may be signed in on this browser.
    <button class="primary" on.click={Server.sign_out("/")}>"I've written them down"</button>
  </div>
}

pub view NewRecoveryCode(code: Str) {
  <p>"Your new recovery code" <strong class="key recovery">{code}</strong></p>
  <p>
    "Write it down, and keep it to yourself. It isn't shown again, and your old code no longer works."
  </p>
}

// This takes the place of every screen until a witness has vouched.
pub view WaitingCard() {
  live number = Server.witnesses.own_number()

  task live { await Server.follow_changes() }

  <title>"Your check number"</title>
  <h1>"Your check number"</h1>
  <div class="card stack">
    if @number is some(some(digits)) { <p><strong class="key number">{digits}</strong></p> }
    <p>
      "Tell this number to a volunteer or one of the clergy, face to face or by phone. It can't be whoever printed your slip, or anyone who lives with you."
    </p>
    <p>
      "If someone else chose your password or saw your recovery code, ask for a new slip instead. They could sign in as you."
    </p>
    <p>"Once they've typed it in, you can choose how you're listed."</p>
    <div><button on.click={Server.sign_out("/")}>"Sign out"</button></div>
  </div>
}
