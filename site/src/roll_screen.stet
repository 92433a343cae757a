// The volunteer's roll, household by household.
import icons { Icon }
import widgets/dialog
import widgets/toasts
import ../../share/names
import ../../src/account
import ../../src/roll { Household }
import ../../src/slips { Printout }
import ./layout { SearchField, Shell }
import ./roll_card { HouseholdCard }
import ./roll_dialogs { AddDialog, AddSelfDialog }
import ./slip_sheets { SlipSheets }

view RollScreen(edit search: Text = "", edit only_waiting: Bool = false) at "/roll" in Shell {
  live households = await Server.roll.list()
  live me = await Server.account.me()
  live everyone = @households.flat_map(it => it.residents)
  live found = @households.filter(household => {
    matches(household, @search)
      and (not @only_waiting or household.residents.any(it => it.stage is not :chosen))
  })

  var is_adding = false
  var is_adding_self = false
  var printout: Printout? = none

  if @printout is some(slips) {
    <SlipSheets printout={slips} on.done={@printout = none}/>
    return
  }

  <title>"Roll"</title>
  <header>
    <hgroup>
      <h1>"Roll"</h1>
      <p>"You group people and mark clergy. Their details and choices are their own."</p>
    </hgroup>
    if @me.name is none {
      <button on.click={@is_adding_self = true}>"Add myself"</button>
    }
    <button on.click={@printout = await print_all()}>
      <Icon name={icons.printer}/>
      "Print slips"
    </button>
    <button class="primary" on.click={@is_adding = true}>
      <Icon name={icons.plus}/>
      "New household"
    </button>
  </header>
  <dl class="stats">
    <div><dt>"Households"</dt><dd>"{@households.size}"</dd></div>
    <div><dt>"Adults"</dt><dd>"{@everyone.size}"</dd></div>
    <div><dt>"Clergy"</dt><dd>"{@everyone.count(it => it.person.is_clergy)}"</dd></div>
    <div><dt>"Yet to choose"</dt><dd>"{@everyone.count(it => it.stage is not :chosen)}"</dd></div>
  </dl>
  <div class="toolbar">
    <SearchField label="Search the roll" placeholder="Name or email" text={edit @search}/>
    <div class="segmented" role="group" aria-label="Show">
      <button aria-pressed={not @only_waiting} on.click={@only_waiting = false}>"Everyone"</button>
      <button aria-pressed={@only_waiting} on.click={@only_waiting = true}>"Yet to choose"</button>
    </div>
  </div>
  if @households.is_empty() {
    <p class="empty">
      "The roll is empty. Start a household with its first adult, then add the rest."
    </p>
  } else if @found.is_empty() {
    <p class="empty">"No household matches."</p>
  }
  <div class="cards roomy">
    for household in @found {
      <HouseholdCard household={household} households={@households} on.print={@printout = value}/>
    }
  </div>
  if @is_adding {
    <AddDialog household={none} title="New household" on.close={@is_adding = false}/>
  }
  if @is_adding_self { <AddSelfDialog on.close={@is_adding_self = false}/> }
}

// Returns none if there's nothing to print.
fn print_all() -> Printout? {
  is_sure = await dialog.confirm(
    "Print slips for everyone who needs one?",
    detail: "That's each adult who has neither an email address nor a slip in force. Their codes are shown only once, so have a printer ready.",
    accept: "Make the slips",
  )
  if not is_sure { return none }
  printout = await Server.slips.print_all()
  if not printout.sheets.is_empty() { return printout }
  toasts.show("Nobody needs a slip, so there are none to print.")
  none
}

fn matches(household: Household, search: Str) -> Bool {
  household.residents.any(resident => {
    login = resident.email else resident.sign_in_name else ""
    names.contains("{resident.person.name.full()} {login}", search.trim())
  })
}
