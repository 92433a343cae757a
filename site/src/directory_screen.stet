// The directory, as this reader may see it.
import icons { Icon }
import ../../src/account
import ../../src/directory
import ./entry_card { EntryCard }
import ./layout { SearchField, Shell }

view DirectoryScreen(edit search: Text = "", edit only_clergy: Bool = false) at "/" in Shell {
  live entries = await Server.directory.list()
  live me = await Server.account.me()
  live found = @entries.filter(entry => {
    entry.matches(@search) and (not @only_clergy or entry.adults.any(it => it.is_clergy))
  })

  <title>"Directory"</title>
  <header>
    <hgroup>
      <h1>"Directory"</h1>
      <p role="status">
        if @found.size != @entries.size { "{@found.size} of " }
        {@entries.size.with_noun("household", "households")}
      </p>
    </hgroup>
  </header>
  if @me.name is not none and not @me.has_chosen {
    <p class="alert primary">
      <Icon name={icons.shield_check}/>
      <span>
        "Only clergy can find you so far. " <a href="/listing">"Choose how you're listed"</a>
      </span>
    </p>
  }
  if @me.is_asked {
    <p class="alert primary">
      <Icon name={icons.house}/>
      <span>
        "Someone asks to edit your household's details. " <a href="/listing">"Answer them"</a>
      </span>
    </p>
  }
  if @me.is_clergy {
    <p class="alert">
      <Icon name={icons.lock}/>
      "As clergy, you see everything. A lock marks what was shared with clergy only."
    </p>
  }
  <div class="toolbar">
    <SearchField
      label="Search the directory"
      placeholder="Name, street or phone number"
      text={edit @search}
    />
    <div class="segmented" role="group" aria-label="Show">
      <button aria-pressed={not @only_clergy} on.click={@only_clergy = false}>"Everyone"</button>
      <button aria-pressed={@only_clergy} on.click={@only_clergy = true}>"Clergy"</button>
    </div>
  </div>
  if @entries.is_empty() {
    <p class="empty">"Nobody is listed yet. People appear here once they choose to."</p>
  } else if @found.is_empty() {
    <p class="empty">"No listing matches. Some people choose not to be listed."</p>
  }
  <div class="cards">
    for i, entry in @found key i { <EntryCard entry={entry}/> }
  </div>
}
