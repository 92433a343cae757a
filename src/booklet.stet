// The printed booklet. It's made from the same entries whoever asks, clergy or not.
import calls { Edit }
import text_search
import server/backend { Staff }
import ../share/entry { Entry, Listed }
import ../share/names
import ./access
import ./entries
import ./state { Foreword, ParishName, State }

pub data Cover { parish: ParishName, foreword: Foreword }

// `see` sends a reader from a household's later surname to its heading.
pub type Line = listing(entry: Entry) | see(surname: Text, heading: Text)

pub data Section { key letter: Text, lines: List<Line> }

pub data Booklet {
  cover: Cover,
  clergy: List<Listed>,
  sections: List<Section>,
  household_count: Int,
  adult_count: Int,
}

export query preview(volunteer: Staff, db: State) -> Booklet {
  printed = entries.all(db, access.booklet_viewer(volunteer))
  adults = printed.flat_map(it => it.adults)
  Booklet {
    cover: saved_cover(db),
    clergy: adults.filter(it => it.is_clergy),
    sections: sections(printed),
    household_count: printed.size,
    adult_count: adults.size,
  }
}

export mutation set_cover(_: Staff, edit db: State, change: Edit<Cover>) -> Cover {
  cover = change.over(saved_cover(db))
  db.parish = cover.parish
  db.foreword = cover.foreword
  cover
}

fn saved_cover(db: State) -> Cover { Cover { parish: db.parish, foreword: db.foreword } }

fn sections(printed: [Entry]) -> List<Section> {
  lines = printed.map(it => Line.listing(it)) + printed.flat_map(cross_references)
  var by_letter = Map<Text, List<Line>>()
  for line in lines.sorted_by(it => text_search.fold(filed_under(it))) {
    by_letter.get_or_insert(entry.initial(filed_under(line)), []).push(line)
  }

  by_letter.map((letter, filed) => Section { letter, lines: filed })
}

fn cross_references(listed: Entry) -> List<Line> {
  surnames = names.surnames(listed.adults.map(it => it.name))
  surnames[1..].map(surname => Line.see(surname, listed.heading()))
}

fn filed_under(line: Line) -> Text {
  match line {
    :listing(listed) => listed.heading()
    :see(surname, _) => surname
  }
}
