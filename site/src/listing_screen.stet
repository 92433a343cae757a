// Where an adult makes their choices, enters their details, and sees what others will.
import editing { Draft }
import icons { Icon }
import widgets/toasts
import ../../share/entry { Entry }
import ../../src/directory
import ../../src/homes
import ../../src/listing { Personal }
import ./choices_form { ChoicesForm }
import ./entry_card { EntryCard }
import ./home_form { AskerNotice, FormerHomeNotice, HomeCard }
import ./layout { Field, Shell }

view ListingScreen() at "/listing" in Shell {
  live own = await Server.listing.mine()
  live home = await Server.homes.mine()
  live clergy = await Server.directory.clergy()

  <title>"My listing"</title>
  <header>
    <hgroup>
      <h1>"My listing"</h1>
      <p>
        "Only you can change these choices. Whatever you share goes as far as its most cautious sharer allows."
      </p>
    </hgroup>
  </header>
  for asker in @home.askers { <AskerNotice asker={asker}/> }
  for former in @home.former { <FormerHomeNotice former={former}/> }
  <div class="listing">
    <div class="stack forms">
      <ChoicesForm own={@own} clergy={@clergy}/>
      <HomeCard own={@home}/>
      <PersonalForm personal={@own.personal}/>
    </div>
    <aside class="stack" aria-label="What others see">
      <div id="for-members" class="stack preview">
        <h2><Icon name={icons.users}/>"What members see"</h2>
        <Preview entry={@own.for_members} otherwise="Members see no entry for your household."/>
      </div>
      <div id="for-booklet" class="stack preview">
        <h2><Icon name={icons.book_open}/>"What the booklet prints"</h2>
        <Preview entry={@own.for_booklet} otherwise="Your household isn't in the booklet."/>
      </div>
      <p class="muted">
        "Clergy see everything here. The volunteers who keep the roll also see your name, your email address or sign-in name, and whom you live with. If you keep your household's details or ask to, its other keepers see your name and what you sign in as too."
      </p>
    </aside>
  </div>
}

view Preview(entry: Entry?, otherwise: Str) {
  if entry is some(shown) { <EntryCard entry={shown}/> } else { <p class="nothing">{otherwise}</p> }
}

view PersonalForm(personal: Personal) {
  var draft = Draft.of(personal)

  <form
    class="card"
    edits={edit @draft}
    key={1}
    on.submit={
      await Server.listing.save(form)
      toasts.show("Your name and number are saved.", kind: :success)
    }
  >
    <hgroup>
      <h2>"Just yours"</h2>
      <p>
        "Your own number appears only beside your name. If it's also one that your household shares, their choices count too."
      </p>
    </hgroup>
    <div class="pair">
      <Field label="First name" value={edit @draft.name.given} required autocomplete="given-name"/>
      <Field label="Surname" value={edit @draft.name.family} required autocomplete="family-name"/>
      <Field label="Your own phone" type="tel" value={edit @draft.phone} autocomplete="tel"/>
    </div>
    <footer><button>"Save name and number"</button></footer>
  </form>
}
