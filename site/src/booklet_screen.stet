// The volunteer's preview of the booklet. Printing the screen gives just its pages.
import editing { Draft }
import icons { Icon }
import locale
import ../../share/entry { Entry, Listed }
import ../../src/booklet { Booklet, Cover, Section }
import ./layout { Buttons, Field, FormDialog, Shell }

view BookletScreen() at "/booklet" in Shell {
  live book = await Server.booklet.preview()
  var is_editing = false

  <title>"Booklet"</title>
  <header class="screen-only">
    <hgroup>
      <h1>"Booklet"</h1>
      <p>
        "{@book.adult_count.with_noun("adult", "adults")} in {@book.household_count.with_noun("household", "households")} will be printed."
      </p>
    </hgroup>
    <button on.click={@is_editing = true}>"Edit the cover"</button>
    <button class="primary" on.click={Window.print()}><Icon name={icons.printer}/>"Print"</button>
  </header>
  <div class="pages light">
    <CoverPage book={@book}/>
    <div class="sheet listings">
      if @book.sections.is_empty() {
        <p class="nobody">"Nobody has chosen to be in the booklet yet."</p>
      }
      for section in @book.sections { <LetterSection section={section}/> }
    </div>
  </div>
  if @is_editing {
    <CoverDialog cover={@book.cover} on.close={@is_editing = false}/>
  }
}

view CoverPage(book: Booklet) {
  var today = locale.local_date(Clock.now())

  <div class="sheet cover">
    <Icon name={icons.church}/>
    <h2>{book.cover.parish}</h2>
    <p class="edition">
      "Parish directory"
      if @today is some(day) { " · {locale.date(day)}" }
    </p>
    <p class="foreword">{book.cover.foreword}</p>
    if not book.clergy.is_empty() {
      <div class="clergy">
        <h3>"Clergy"</h3>
        for i, adult in book.clergy key i { <AdultLine adult={adult}/> }
      </div>
    }
    <p class="small-print">
      "Everyone here has chosen to be. Please keep this booklet within the parish."
    </p>
  </div>
}

view LetterSection(section: Section) {
  <h3 class="letter">{section.letter}</h3>
  for i, line in section.lines key i {
    match line {
      :listing(entry) => <PrintedEntry entry={entry}/>
      :see(surname, heading) => <p class="line"><b>{surname}</b>", " <i>"see"</i> " {heading}"</p>
    }
  }
}

view PrintedEntry(entry: Entry) {
  <div class="line">
    <h4>{entry.heading()}</h4>
    for i, adult in entry.adults key i { <AdultLine adult={adult}/> }
    if entry.children is some(children) { <p><i>"with {children.text}"</i></p> }
    if entry.address is some(address) { <p class="address">{address.text}</p> }
    if entry.phone is some(phone) { <PhoneLine label="Home" number={phone.text}/> }
  </div>
}

view AdultLine(adult: Listed) {
  if adult.phone is some(phone) {
    <PhoneLine label={adult.name.full()} number={phone.text}/>
  } else {
    <p>{adult.name.full()}</p>
  }
}

view PhoneLine(label: Str, number: Str) {
  <p class="with-phone"><span>"{label} "</span><span>{number}</span></p>
}

view CoverDialog(cover: Cover, on.close) {
  var draft = Draft.of(cover)

  <FormDialog title="Edit the cover" on.close={on.close()}>
    <form
      edits={edit @draft}
      key={1}
      on.submit={
        await Server.booklet.set_cover(form)
        on.close()
      }
    >
      <Field label="Name of the parish" value={edit @draft.parish} required autofocus/>
      <div>
        <label>"Foreword" <textarea rows="4" value={edit @draft.foreword}></textarea></label>
      </div>
      <p class="muted">
        "This is printed as you write it, so leave out anyone's personal details."
      </p>
      <Buttons accept="Save" on.cancel={on.close()}/>
    </form>
  </FormDialog>
}
