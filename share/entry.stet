// A household's entry, as one audience sees it. It has no ids, counts or gaps, so whatever is
// worked out from it, such as a heading, an order or a search, can't depend on anything hidden.
import ./names { Name }

// `is_confidential` tells clergy that other members can't see this.
pub data Detail { text: Text, is_confidential: Bool }

pub data Listed { name: Name, is_clergy: Bool, is_confidential: Bool, phone: Detail? }
pub data Entry { adults: List<Listed>, address: Detail?, phone: Detail?, children: Detail? }

pub fn Entry.heading(self) -> Text { names.heading(@adults.map(it => it.name)) }
