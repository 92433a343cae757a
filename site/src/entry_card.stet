// One household's entry, as the directory shows it.
import icons { Icon }
import ../../share/entry { Detail, Entry, Listed }
import ../../share/home

pub view EntryCard(entry: Entry) {
  <article class="card entry">
    <h3>{entry.heading()}</h3>
    <ul class="adults">
      for i, adult in entry.adults key i { <AdultLine adult={adult}/> }
    </ul>
    if entry.children is some(children) {
      <p class="children">
        <span>"with {children.text}"</span><Confidential when={children.is_confidential}/>
      </p>
    }
    if entry.address is not none or entry.phone is not none {
      <div class="home">
        if entry.address is some(address) {
          <p>
            <Icon name={icons.map_pin}/>
            <span class="address">{address.text}</span>
            <Confidential when={address.is_confidential}/>
          </p>
        }
        if entry.phone is some(phone) {
          <p><Icon name={icons.phone}/><PhoneLink phone={phone}/></p>
        }
      </div>
    }
  </article>
}

view AdultLine(adult: Listed) {
  <li>
    <span class="name">{adult.name.full()}</span>
    <Confidential when={adult.is_confidential}/>
    if adult.is_clergy { <span class="badge primary">"Clergy"</span> }
    if adult.phone is some(phone) { <span class="own-phone"><PhoneLink phone={phone}/></span> }
  </li>
}

view PhoneLink(phone: Detail) {
  live prefix = if phone.text.trim().starts_with("+") { "+" } else { "" }

  <a class="phone" href="tel:{@prefix}{home.digits(phone.text)}">{phone.text}</a>
  <Confidential when={phone.is_confidential}/>
}

// Tells clergy what they shouldn't pass on.
view Confidential(when: Bool) {
  if when {
    <span class="confidential" role="img" aria-label="Clergy only" title="Clergy only">
      <Icon name={icons.lock}/>
    </span>
  }
}
