// The directory, as each reader may see it.
import server/backend { User }
import ../share/entry { Entry }
import ./access
import ./entries
import ./promise
import ./state { State }

// The page searches this list itself, so a search has nothing hidden to match.
export query list(user: User, db: State) -> List<Entry> {
  claim if db.is_waiting(user.id) { fails }
  claim if succeeds {
    promise.is_directory(db, promise.audience_of(db, user.id), result)
  }

  entries.all(db, access.viewer(db, user))
}

pub data Clergy { names: List<Text>, unlisted_count: Int }

// Says whom "clergy only" means, so that anyone can notice a mark that shouldn't be there.
export query clergy(user: User, db: State) -> Clergy {
  spec reader = promise.audience_of(db, user.id)
  claim if succeeds {
    every name in result.names {
      any entry: Entry {
        promise.is_an_entry(db, reader, entry)
          and any adult in entry.adults { adult.is_clergy and adult.name.full() == name }
      }
    }
  }

  listed =
    entries.all(db, access.viewer(db, user)).flat_map(it => it.adults).filter(it => it.is_clergy)
  total = db.adults.all().values().count(it => it.is_clergy)
  Clergy { names: listed.map(it => it.name.full()), unlisted_count: total - listed.size }
}
