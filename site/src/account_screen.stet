// A user's own account.
import ../../src/account
import ./layout { Field, Shell }
import ./slip_screens { NewRecoveryCode }

view AccountScreen() at "/account" in Shell {
  live me = await Server.account.me()

  var is_changed = false
  var recovery_code: Text? = none

  <title>"Your account"</title>
  <h1>"Your account"</h1>
  <form
    class="card short-form"
    on.submit={
      @is_changed = false
      @recovery_code = none
      @recovery_code = await Server.account.change_password(form)
      form.reset()
      @is_changed = true
    }
  >
    <Field
      label="Current password"
      name="old_password"
      type="password"
      required
      autocomplete="current-password"
    />
    <Field
      label="New password"
      name="new_password"
      type="password"
      required
      autocomplete="new-password"
    />
    // A lost reply takes the new code with it.
    if @me.has_recovery_code and @recovery_code is none {
      <p class="muted">
        "This also replaces your recovery code. If you aren't shown a new one, change your password again."
      </p>
    }
    <button class="primary">"Change password"</button>
    <div role="status" class="stack">
      if @is_changed { <p>"Your password has been changed."</p> }
      if @recovery_code is some(code) { <NewRecoveryCode code={code}/> }
    </div>
  </form>
}
