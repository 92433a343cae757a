// One household on the roll, with what a volunteer can do to each of its adults.
import calls
import icons { Icon }
import widgets/dialog
import widgets/menus { MenuItem }
import ../../src/roll { Household, Resident, Stage }
import ../../src/slips { Printout }
import ./roll_dialogs { AddDialog, InviteDialog, MoveDialog, NameDialog }

pub view HouseholdCard(household: Household, households: [Household], on.print: Printout) {
  var is_adding = false

  <article class="card stack">
    <div class="row">
      <h2>{household.heading}</h2>
      <button
        class="ghost small end"
        aria-label="Add an adult to {household.heading}"
        on.click={@is_adding = true}
      >
        <Icon name={icons.user_plus}/>
        "Add adult"
      </button>
    </div>
    <ul class="list">
      for resident in household.residents key resident.person.id {
        <ResidentRow
          resident={resident}
          is_alone={household.residents.size == 1}
          households={households}
          on.print={await on.print(value)}
        />
      }
    </ul>
    if household.absent_count > 0 { <AbsentNote household={household}/> }
    if @is_adding {
      <AddDialog
        household={household.id}
        title="Add to {household.heading}"
        on.close={@is_adding = false}
      />
    }
  </article>
}

view AbsentNote(household: Household) {
  live decision = calls.deciding_on(household.members)

  <p class="absent muted">
    "Still limited by {household.absent_count.with_noun("former resident", "former residents")}. "
    <button
      class="link"
      aria-label="Start {household.heading} afresh"
      on.click={
        is_sure = await dialog.confirm(
          "Start this household afresh?",
          detail: "Do this if they have moved house, or if someone who has left can't give up their say. Their address, home phone and children are erased, and they'll have to enter them again. Anyone who still lives where those were shared keeps a say.",
          accept: "Erase and start afresh",
          is_destructive: true,
        )
        if is_sure { await Server.roll.start_afresh(@decision.seen) }
      }
    >
      "Start afresh"
    </button>
  </p>
}

type OpenDialog = invite | rename | move

view ResidentRow(resident: Resident, is_alone: Bool, households: [Household], on.print: Printout) {
  live person = resident.person
  live name = @person.name.full()
  live decision = calls.deciding_on(@person)
  var open: OpenDialog? = none

  <li tabindex="-1">
    <div class="who">
      <span class="name">{@name}</span>
      if @person.is_clergy { <span class="badge primary">"Clergy"</span> }
      <small>{resident.email else resident.sign_in_name else "No email address"}</small>
    </div>
    <StageLabel stage={resident.stage}/>
    <menus.Menu class="ghost icon small" aria-label="Change {@name}">
      view label() { <Icon name={icons.ellipsis}/> }
      if resident.stage is not :joined | :chosen {
        <MenuItem on.click={@open = :invite}>"Send an invitation"</MenuItem>
        <MenuItem
          on.click={
            if await confirm_slip(@name) { await on.print(await Server.slips.print(@person.id)) }
          }
        >
          "Print a slip"
        </MenuItem>
      }
      if resident.stage is not :chosen {
        <MenuItem on.click={@open = :rename}>"Correct the name"</MenuItem>
      }
      if not resident.is_self {
        <MenuItem on.click={@open = :move}>"Move to another household"</MenuItem>
      }
      if not is_alone {
        <MenuItem
          on.click={
            if await confirm_parting(@name) { await Server.roll.move(@decision.seen, none) }
          }
        >
          "Move to a new household"
        </MenuItem>
      }
      if @person.is_clergy {
        <MenuItem on.click={await Server.roll.set_clergy(@decision.seen, false)}>
          "No longer clergy"
        </MenuItem>
      } else {
        <MenuItem
          disabled={resident.is_self}
          on.click={
            if await confirm_clergy(@name) { await Server.roll.set_clergy(@decision.seen, true) }
          }
        >
          "Mark as clergy"
        </MenuItem>
      }
      if not resident.is_self {
        <MenuItem
          on.click={if await confirm_removal(@name) { await Server.roll.remove(@decision.seen) }}
        >
          "Take off the roll"
        </MenuItem>
      }
    </menus.Menu>
    match @open {
      some(:invite) => <InviteDialog resident={resident} on.close={@open = none}/>
      some(:rename) => <NameDialog person={@person} on.close={@open = none}/>
      some(:move) => <MoveDialog
        person={@person}
        is_alone={is_alone}
        households={households}
        on.close={@open = none}
      />
      none => {}
    }
  </li>
}

view StageLabel(stage: Stage) {
  match stage {
    :not_invited => <span class="status">"Not invited"</span>
    :invited => <span class="status warning">"Invited"</span>
    :slip_unused => <span class="status warning">"Slip unused"</span>
    :waiting => <span class="status warning">"Waiting for a witness"</span>
    :needs_slip => <span class="status danger">"Needs a new slip"</span>
    :joined => <span class="status warning">"Joined"</span>
    :chosen => <span class="status success">"Has chosen"</span>
  }
}

fn confirm_slip(name: Str) -> Bool {
  await dialog.confirm(
    "Print a slip for {name}?",
    detail: "Any earlier slip or invitation of theirs stops working, with its password. Someone other than you will have to vouch for them.",
    accept: "Make the slip",
  )
}

fn confirm_parting(name: Str) -> Bool {
  await dialog.confirm(
    "Give {name} a household of their own?",
    detail: "Their choices go on limiting the one they leave, until they give up their say.",
    accept: "Move",
  )
}

fn confirm_clergy(name: Str) -> Bool {
  await dialog.confirm(
    "Mark {name} as clergy?",
    detail: "They'll see every name, address and phone number, including those for clergy only.",
    accept: "Yes, they are clergy",
  )
}

fn confirm_removal(name: Str) -> Bool {
  await dialog.confirm(
    "Take {name} off the roll?",
    detail: "Their listing and their account are erased. Their last choices go on limiting what their household shares.",
    accept: "Remove",
    is_destructive: true,
  )
}
