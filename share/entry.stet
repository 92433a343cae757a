// A household's entry, as one audience sees it. It has no ids, counts or gaps, so whatever is
// worked out from it, such as a heading, an order or a search, can't depend on anything hidden.
import unicode
import ./home
import ./names { Name }

// `is_confidential` tells clergy that other members can't see this.
pub data Detail { text: Text, is_confidential: Bool }

pub data Listed { name: Name, is_clergy: Bool, is_confidential: Bool, phone: Detail? }
pub data Entry { adults: List<Listed>, address: Detail?, phone: Detail?, children: Detail? }

pub fn Entry.heading(self) -> Text { names.heading(@adults.map(it => it.name)) }

// Entries are ordered by all that they show, so that nothing hidden is left to break a tie.
pub fn Entry.sort_key(self) -> List<Text> {
  details = [@address, @phone, @children] + @adults.map(it => it.phone)
  [names.fold(@heading())]
    + @adults.flat_map(it => it.name.sort_key() + ["{it.is_clergy}"])
    + details.map(it => it?.text else "")
}

// Returns whether the entry shows every word of the search. A number may be punctuated in any way.
pub fn Entry.matches(self, search: Str) -> Bool {
  phones = ([@phone] + @adults.map(it => it.phone)).filter_map(it => it?.text)
  texts = @adults.map(it => it.name.full()) + [@address, @children].filter_map(it => it?.text)
  spaced = search.replace(",", " ").replace("&", " ")  // as in "Lee, Ann" or "Kim & Lee"
  spaced.words().list().all(word => {
    texts.any(text => names.contains(text, word))
      or phones.any(phone => is_numeric(word) and home.digits(phone).contains(home.digits(word)))
  })
}

fn is_numeric(word: Str) -> Bool { word.bytes.all(home.is_phone_character) }

// Returns the letter that a heading is filed under.
pub fn initial(heading: Str) -> Text {
  for letter in names.fold(heading).chars { return unicode.upper("{letter}") }
  ""
}
