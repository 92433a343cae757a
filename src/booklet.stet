// The printed booklet. It's made from the same entries whoever asks, clergy or not.
import calls { Edit }
import server/backend { Staff }
import ../share/entry { Entry, Listed }
import ../share/names
import ./access
import ./entries
import ./promise
import ./state { Foreword, ParishName, State }

pub data Cover { parish: ParishName, foreword: Foreword }

// `see` sends a reader from a household's later surname to its heading.
pub type Line = listing(entry: Entry) | see(surname: Text, heading: Text)

pub data Section { key letter: Text, lines: List<Line> }

pub data Booklet {
  cover: Cover,
  clergy: List<Listed>,
  sections: List<Section>,
  household_count: Int,
  adult_count: Int,
}

export query preview(volunteer: Staff, db: State) -> Booklet {
  claim succeeds and every entry: Entry {
    if is_printed(result.sections, entry) { promise.is_an_entry(db, :booklet, entry) }
  }

  claim succeeds and every household: Text {
    promise.names_nobody(db, household, :booklet) or any entry: Entry {
      is_printed(result.sections, entry) and promise.is_entry_of(db, household, :booklet, entry)
    }
  }

  claim succeeds and every adult in result.clergy {
    any entry: Entry {
      is_printed(result.sections, entry) and entry.adults.has(adult)
    }
  }

  printed = entries.all(db, access.booklet_viewer(volunteer))
  adults = printed.flat_map(it => it.adults)
  prove every adult in adults {
    any entry in printed { entry.adults.has(adult) }
  }

  Booklet {
    cover: saved_cover(db),
    clergy: adults.filter(it => it.is_clergy),
    sections: sections(printed),
    household_count: printed.size,
    adult_count: adults.size,
  }
}

export mutation set_cover(_: Staff, edit db: State, change: Edit<Cover>) -> Cover {
  cover = change.over(saved_cover(db))
  db.parish = cover.parish
  db.foreword = cover.foreword
  cover
}

fn saved_cover(db: State) -> Cover { Cover { parish: db.parish, foreword: db.foreword } }

spec fn is_printed(sections: [Section], entry: Entry) -> Bool {
  any section in sections { section.lines.has(:listing(entry)) }
}

fn sections(printed: [Entry]) -> List<Section> {
  claim every entry: Entry { is_printed(result, entry) == printed.has(entry) }

  lines = printed.map(it => Line.listing(it)) + printed.flat_map(cross_references)
  prove every it: Entry { lines.has(:listing(it)) == printed.has(it) }
  var by_letter = Map<Text, List<Line>>()
  sorted = lines.sorted_by(it => names.fold(filed_under(it)))
  for at, line in sorted {
    invariant every done: Line {
      sorted[..at].has(done) == any _, filed in by_letter { filed.has(done) }
    }

    by_letter.get_or_insert(entry.initial(filed_under(line)), []).push(line)
  }

  by_letter.map((letter, filed) => Section { letter, lines: filed })
}

fn cross_references(listed: Entry) -> List<Line> {
  claim every line in result { line is :see(_, _) }

  surnames = names.surnames(listed.adults.map(it => it.name))
  surnames[1..].map(surname => Line.see(surname, listed.heading()))
}

fn filed_under(line: Line) -> Text {
  match line {
    :listing(listed) => listed.heading()
    :see(surname, _) => surname
  }
}
