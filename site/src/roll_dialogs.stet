// The forms that a volunteer opens from the roll.
import calls
import editing { Draft }
import widgets/combobox
import widgets/toasts
import ../../share/names { Name }
import ../../src/invitations
import ../../src/roll { Household, Person, Resident }
import ./layout { Buttons, Field, FormDialog }

view NewNameFields() {
  <div class="pair">
    <Field label="First name" name="given" required autocomplete="off" autofocus/>
    <Field label="Surname" name="family" required autocomplete="off"/>
  </div>
}

// With no household, the adult gets a new one.
pub view AddDialog(household: Text?, title: Str, on.close) {
  fn add(name: Name, email: Text?) {
    _ = await Server.roll.add(name, email, household)
    toasts.show("{name.full()} is on the roll.", kind: :success)
  }

  <FormDialog title={title} on.close={on.close()}>
    <form
      on.submit={
        await add(form)
        form.reset()
        on.close()
      }
    >
      <NewNameFields/>
      <Field label="Email" name="email" type="email" autocomplete="off"/>
      <p class="muted">
        "They'll be mailed a link to make their own choices. Until they do, their name and what their household shares are for clergy only. You can leave the email blank, and invite them or print them a slip later."
      </p>
      <Buttons accept="Add" on.cancel={on.close()}/>
    </form>
  </FormDialog>
}

pub view AddSelfDialog(on.close) {
  <FormDialog title="Add yourself to the roll" on.close={on.close()}>
    <form
      on.submit={
        await Server.roll.add_self(form)
        on.close()
      }
    >
      <NewNameFields/>
      <Buttons accept="Add" on.cancel={on.close()}/>
    </form>
  </FormDialog>
}

pub view InviteDialog(resident: Resident, on.close) {
  <FormDialog title="Invite {resident.person.name.full()}" on.close={on.close()}>
    // allow(unchecked-edit): the address is only a suggestion, and nobody who has joined is changed.
    <form
      on.submit={
        await Server.invitations.send(resident.person.id, form)
        toasts.show("The invitation is on its way.", kind: :success)
        on.close()
      }
    >
      <Field
        label="Email"
        name="email"
        type="email"
        value={resident.email else ""}
        required
        autofocus
      />
      <p class="muted">
        "Whoever opens the link chooses for them, so use an address that's theirs alone. Any earlier link or slip stops working."
      </p>
      <Buttons accept="Send" on.cancel={on.close()}/>
    </form>
  </FormDialog>
}

pub view NameDialog(person: Person, on.close) {
  var draft = Draft.of(person.name)

  <FormDialog title="Correct the name" on.close={on.close()}>
    <form
      edits={edit @draft}
      key={person.id}
      on.submit={
        await Server.roll.correct_name(person.id, form)
        on.close()
      }
    >
      <div class="pair">
        <Field label="First name" value={edit @draft.given} required autofocus/>
        <Field label="Surname" value={edit @draft.family} required/>
      </div>
      <Buttons accept="Save" on.cancel={on.close()}/>
    </form>
  </FormDialog>
}

pub view MoveDialog(person: Person, is_alone: Bool, households: [Household], on.close) {
  live decision = calls.deciding_on(person)
  var search = ""
  live options = households
    .filter(it => it.id != person.household)
    .map(it => combobox.Option { value: it.id, label: describe(it) })
    .filter(it => names.contains(it.label, @search))

  <FormDialog title="Move {person.name.full()}" on.close={on.close()}>
    <form
      on.submit={
        await Server.roll.move(@decision.seen, form)
        on.close()
      }
    >
      <div>
        <label for="household">"To live with"</label>
        <combobox.SearchableSelect
          id="household"
          name="household"
          options={@options}
          required
          autofocus
          on.search={@search = value}
        />
      </div>
      <p class="muted">
        "Their choices will limit what the new household shares. "
        if is_alone {
          "Nobody will be left in the old one, so its details are erased."
        } else {
          "They also keep a say over the old one, until they give it up."
        }
      </p>
      <Buttons accept="Move" on.cancel={on.close()}/>
    </form>
  </FormDialog>
}

// An email address or a sign-in name tells apart two households whose adults have the same names.
fn describe(household: Household) -> Text {
  everyone = household.residents.map(it => it.person.name.full()).join(", ")
  logins = household.residents.filter_map(it => it.email else it.sign_in_name)
  login = logins.first() else return everyone
  "{everyone} ({login})"
}
