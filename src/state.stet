// What the server saves, and the rules that every change has to follow.
import server/members
import server/saved_state
import server/store
import ../share/names { Name }
import ./roles { Role }

// Someone on the roll. A household is just the adults who have its id.
pub data Adult {
  name: Name,
  household: Text,
  account: Text? = none,  // This is none until they're invited.
  is_clergy: Bool = false,
}

pub data AdultIndexes { household: store.Index<Text>, account: store.Index<Text> }

pub AdultIndexes is store.Indexes<Text, Adult> {
  fn add_keys(edit self, _id: Text, adult: Adult) {
    @household.add(adult.household)
    if adult.account is some(account) { @account.add_unique(account) }
  }
}

pub type State {
  pub adults: store.Table<Text, Adult, store.InMemory, AdultIndexes> = store.Table(),  // by id
}

pub State is store.Tables

pub const database = saved_state.Database<State>.new()

// Users sign in with an email address that they've shown is theirs. Their session is in a cookie.
pub const store_options: saved_state.Options = saved_state.Options {
  members: members.Options {
    token_transport: :cookie,
    names: :confirmed_emails,
    top_role: Role.admin.rank(),  // so that an admin who leaves can be disabled by another
  },
}

pub State is saved_state.Stored {
  keeps_members = true
  keeps_jobs = true
  staff_role = Role.volunteer.rank()

  // This runs after every change. If a rule is broken, nothing is saved.
  fn rules(before: State, after: State, edit tx: saved_state.Tx) {
    State { adults } = after

    roll_is_unchanged = adults.all_changes(before.adults, (_, was, now) => {
      (was?.household, was?.account, was?.is_clergy)
        == (now?.household, now?.account, now?.is_clergy)
    })

    kept_roll = tx.keeps_rule(
      "only a volunteer adds, moves or removes people, or marks clergy",
      roll_is_unchanged or tx.role >= Role.volunteer.rank(),
    )
    proved require kept_roll
  }
}

pub fn State.is_lived_in(self, household: Str) -> Bool {
  @adults.count_by(it => it.household, household) > 0
}
