// The form in which an adult says how far each thing may go.
import editing { Draft }
import icons { Icon }
import locale
import widgets/toasts
import ../../share/choices { Audience }
import ../../src/directory { Clergy }
import ../../src/listing { OwnListing }

pub view ChoicesForm(own: OwnListing, clergy: Clergy) {
  var draft = Draft.of(own.choices)
  live is_unsaved = @draft.value() != own.choices

  <form
    class="card"
    edits={edit @draft}
    key={1}
    on.submit={
      await Server.listing.choose(form)
      toasts.show("Your choices are saved.", kind: :success)
    }
  >
    <hgroup>
      <h2>"Who may see what"</h2>
      <p>{describe(clergy)} " A booklet can't be called back once it's printed."</p>
    </hgroup>
    <Choice
      topic="Your name"
      hint="Where it's hidden, your surname stays out of the heading too."
      chosen={edit @draft.name}
    />
    <Choice
      topic="Your address"
      hint="This counts even where your name is hidden."
      limit={own.limits.address}
      chosen={edit @draft.address}
    />
    <Choice
      topic="Your phone numbers"
      hint="Both the home phone and your own."
      shared_part="the home phone"
      limit={own.limits.phone}
      chosen={edit @draft.phone}
    />
    <Choice
      topic="Children's names"
      hint="If any live with you."
      limit={own.limits.children}
      chosen={edit @draft.children}
    />
    <footer class.is-unsaved={@is_unsaved}>
      <button class="primary">"Save my choices"</button>
      <small class="muted">
        if @is_unsaved {
          <strong>"Not saved yet"</strong>
        } else if own.chosen_at is some(moment) {
          "Last saved {locale.date_time(moment)}"
        } else {
          "You haven't chosen yet."
        }
      </small>
    </footer>
  </form>
}

// `limit` is how far the others who share this allow it to go.
view Choice(
  topic: Str,
  hint: Str,
  shared_part: Str = "this",
  limit: Audience = :booklet,
  edit chosen: Draft<Audience>,
) {
  <div class="choice" role="radiogroup" aria-label={topic}>
    <div><strong>{topic}</strong><small class="muted">{hint}</small></div>
    <div class="audiences">
      for audience in Audience.all key audience {
        <label class.is-reached={@chosen.value()?.allows(audience) == true}>
          <input
            type="radio"
            aria-label="{topic}: {audience.label}"
            value={audience}
            checked={edit @chosen}
          />
          {audience.label}
        </label>
      }
    </div>
    if @chosen.value() is some(wish) and not limit.allows(wish) {
      <p class="held-back">
        <Icon name={icons.lock}/>
        <span>
          if limit is :clergy {
            "For now {shared_part} is for clergy only, until everyone who shares it allows more."
          } else {
            "For now {shared_part} stays out of the booklet, until everyone who shares it agrees."
          }
        </span>
      </p>
    }
  </div>
}

fn describe(clergy: Clergy) -> Text {
  var who = copy clergy.names
  if clergy.unlisted_count > 0 {
    who.push(clergy.unlisted_count.with_noun("person who isn't listed", "people who aren't listed"))
  }

  last = who.pop() else return "Nobody is marked as clergy yet."
  if who.is_empty() {
    "“Clergy” means {last}."
  } else {
    "“Clergy” means {who.join(", ")} and {last}."
  }
}
