// The part of an adult's listing that they share with their household.
import editing { Draft }
import locale
import widgets/dialog
import widgets/toasts
import ../../share/home { Home }
import ../../src/homes { Extent, FormerHome, Housemate, OwnHome }
import ./layout { Field }

pub view HomeCard(own: OwnHome) {
  <div class="card stack">
    <hgroup>
      <h2>"Shared with your household"</h2>
      <p>"Each of these goes only as far as every adult in your household allows."</p>
    </hgroup>
    if own.details is some(details) {
      if own.is_keeper { <Keepers others={own.other_keepers}/> }
      <HomeForm household={own.household} details={details} is_keeper={own.is_keeper}/>
    } else if own.has_asked {
      <p role="status">
        "You've asked. Whoever keeps these details will see that on their own listing."
      </p>
    } else {
      <p>
        "Someone else in your household keeps these details. Your choices above already apply to them."
      </p>
      <p>
        "If you ask to edit them too, whoever keeps them is told your name and your email address or sign-in name, even if you hide your name. You're told theirs only if they let you in. Your request lapses if they all leave."
      </p>
      <div>
        <button on.click={await Server.homes.ask(own.household)}>"Ask to see and edit them"</button>
      </div>
    }
  </div>
}

view Keepers(others: List<Housemate>) {
  <div class="keepers">
    if others.is_empty() {
      <p>"Nobody else keeps these details."</p>
    } else {
      <p>"These details are also seen and edited by:"</p>
      <ul>
        for keeper in others { <li><Identity housemate={keeper}/></li> }
      </ul>
    }
  </div>
}

// The address stands out, so that one that's typed into a name can't pass for it.
view Identity(housemate: Housemate) {
  <bdi>{housemate.name}</bdi>", who signs in as "<strong class="email">{housemate.email}</strong>
}

view HomeForm(household: Text, details: Home, is_keeper: Bool) {
  var draft = Draft.of(details)

  <form
    edits={edit @draft}
    key={household}
    on.submit={
      await Server.homes.save(household, form)
      toasts.show("Your household's details are saved.", kind: :success)
    }
  >
    <div>
      <label>
        "Address"
        <textarea rows="2" value={edit @draft.address} autocomplete="street-address"></textarea>
      </label>
    </div>
    <div class="pair">
      <Field label="Home phone" type="tel" value={edit @draft.phone} autocomplete="off"/>
      <Field label="Children's first names" value={edit @draft.children} autocomplete="off"/>
    </div>
    if not is_keeper {
      <p class="muted">
        "Nobody keeps these details at the moment. What you save replaces any that were entered before."
      </p>
    }
    <footer><button>"Save household details"</button></footer>
  </form>
}

pub view AskerNotice(asker: Housemate) {
  <div class="alert primary notice" role="group" aria-label="Request from {asker.email}">
    <p>
      <Identity housemate={asker}/>
      ", asks to see and edit your household's details. Do they live with you?"
      <small>
        "Anyone can take any name, so check what they sign in as. If you let them in, they're shown the details, and the name and email address or sign-in name of everyone who keeps them, including yours, even if those names are hidden."
      </small>
    </p>
    <button
      class="small"
      aria-label="Let {asker.name} in"
      on.click={await Server.homes.answer(asker.id, true)}
    >
      "Yes, let them in"
    </button>
    <button
      class="small"
      aria-label="Refuse {asker.name}"
      on.click={await Server.homes.answer(asker.id, false)}
    >
      "No"
    </button>
  </div>
}

pub view FormerHomeNotice(former: FormerHome) {
  <div class="alert warning notice">
    <p>
      "Since {locale.date_time(former.since)}, your choices have also limited another household. "
      if former.extent is :everything {
        "Either you were listed in it, or it was given an address, a phone number or a child's name that you've shared, which may still be yours."
      } else {
        "It was given a child's name that you've shared, so your say covers only its children's names, and not its address or phone."
      }
      if former.extent is :children_and_earlier {
        " You also have a say over all that it shared before it was started afresh."
      }
    </p>
    <button
      class="small"
      on.click={
        // The notice may change while the question is open.
        asked = copy former
        is_sure = await dialog.confirm(
          "Give up your say over that household?",
          detail: "{at_stake(asked.extent)} will go as far as the others allow, even any that are still yours. You can't take this back.",
          accept: "Give it up",
        )
        if is_sure {
          await Server.homes.give_up_say(asked.household, asked.extent)
        }
      }
    >
      "Give up my say"
    </button>
  </div>
}

table at_stake(extent: Extent) -> Str {
  :everything           => "Its address, phone and children's names"
  :children             => "Its children's names"
  :children_and_earlier => "Its children's names, and the details that it had before,"
}
