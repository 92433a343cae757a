// Where volunteers and clergy vouch for those who have used a slip.
import widgets/toasts
import ../../share/check_number { TypedNumber }
import ../../src/witnesses { Waiting }
import ./layout { Field, Shell }

view WitnessScreen() at "/waiting" in Shell {
  live everyone = await Server.witnesses.waiting()

  <title>"Waiting for a witness"</title>
  <header>
    <hgroup>
      <h1>"Waiting for a witness"</h1>
      <p>"Someone has used each of these adults' slips. You vouch that it was really them."</p>
    </hgroup>
  </header>
  <p class="alert warning">
    "Take a number only from that adult, face to face or by phone. Never take one from a message, or from someone who passes it on. Ask whether they chose their own password. Five wrong numbers end the slip."
  </p>
  if @everyone.is_empty() { <p class="empty">"Nobody is waiting."</p> }
  <div class="cards">
    for waiting in @everyone { <WaitingAdult waiting={waiting}/> }
  </div>
}

view WaitingAdult(waiting: Waiting) {
  var tries_left: Int? = none

  fn vouch(number: TypedNumber) {
    name = copy waiting.name
    match await Server.witnesses.vouch(waiting.account, number) {
      :joined => toasts.show("{name} has joined.", kind: :success)
      :wrong(left) => @tries_left = left
      :ended =>
        toasts.show("That was the fifth wrong number, so {name} needs a new slip.", kind: :error)
    }
  }

  <article class="card stack">
    <hgroup>
      <h2>{waiting.name}</h2>
      <p>
        if waiting.housemates.is_empty() {
          "Lives alone"
        } else {
          "Lives with {waiting.housemates.join(", ")}"
        }
      </p>
    </hgroup>
    if waiting.objection is some(objection) {
      <p class="muted">{objection.reason}</p>
    } else {
      <form
        on.submit={
          await vouch(form)
          form.reset()
        }
      >
        <Field
          label="Check number"
          name="number"
          inputmode="numeric"
          required
          autocomplete="off"
          data-never-store=""
        />
        <p role="status" class="danger">
          if @tries_left is some(left) {
            "That isn't their number. {left.with_noun("try", "tries")} left."
          }
        </p>
        <footer><button aria-label="Vouch for {waiting.name}">"Vouch for them"</button></footer>
      </form>
    }
  </article>
}
