// The directory, as each reader may see it.
import server/backend { User }
import ../share/entry { Entry }
import ./access
import ./entries
import ./state { State }

// The page searches this list itself, so a search has nothing hidden to match.
export query list(user: User, db: State) -> List<Entry> { entries.all(db, access.viewer(db, user)) }
