// Plays random histories of asking, answering and moving against the real server. After each step,
// it checks whom each adult's listing names. Nobody has chosen, so every name is a hidden one.
import calls { Edit }
import server/scenarios
import ../share/home { Home }
import ./homes
import ./listing
import ./main { play }
import ./parish { Parishioner, joined, move, person }

type Who = Int where 0 <= it <= 3
type Step = ask | save | answer(Who, is_let_in: Bool) | move_in(Who) | move_out | start_afresh
type Part = outsider | asker | keeper

data Character {
  user: Parishioner,
  name: Text,
  email: Text,
  house: Int = 0,
  part: Part = :outsider,
}

test "a keeper is told who else keeps or asks, and nobody is told of anyone else" (
  steps: [(Who, Step); 12],
) with scenarios {
  set_time_limit(5m)
  play(() => {
    var cast = List<Character>()
    for login in ["ann", "bo", "cy", "di"] {
      name = "{login.upper_ascii()} Surname-{cast.size}"
      user = joined(name, beside: cast.first()?.user.id)
      cast.push(Character { user, name: "Surname-{cast.size}", email: "{login}@example.com" })
    }

    opening: List<(Who, Step)> = [(0, :save), (1, :ask), (0, :answer(1, true)), (2, :ask)]
    for at, (who, step) in opening + steps {
      take_step(edit cast, who, step, new_house: at + 1)
      for reader in cast { check_listing(cast, reader) }
    }
  })
}

fn take_step(edit cast: List<Character>, who: Who, step: Step, new_house: Int) {
  Character { user, house, part, .. } = copy cast[who]
  household = person(user.id).household
  match step {
    :ask => {
      user.client.send(Server.homes.ask(household))
      if part is :outsider { cast[who].part = :asker }
    }
    :save => {
      _ = user.client.post_call(Server.homes.save(household, Edit.of(Home {}, Home {})))
      if not cast.any(it => it.house == house and it.part is :keeper) { cast[who].part = :keeper }
    }
    :answer(other, is_let_in) => {
      _ = user.client.post_call(Server.homes.answer(cast[other].user.id, is_let_in))
      if part is :keeper and cast[other].house == house and cast[other].part is :asker {
        cast[other].part = if is_let_in { :keeper } else { :outsider }
      }
    }
    :move_in(host) => {
      move(user.id, beside: cast[host].user.id)
      if cast[host].house != house { cast[who].settle(cast[host].house) }
    }
    :move_out => {
      move(user.id)
      cast[who].settle(new_house)
    }
    :start_afresh => {
      parish.start_afresh(user.id)
      for edit adult in cast {
        if adult.house == house { adult.settle(new_house) }
      }
    }
  }

  // A request lapses if there's nobody to answer it.
  kept = cast.filter(it => it.part is :keeper).map(it => it.house)
  for edit adult in cast {
    if not kept.has(adult.house) { adult.part = :outsider }
  }
}

fn Character.settle(edit self, house: Int) { (@house, @part) = (house, :outsider) }

fn check_listing(cast: [Character], reader: Character) {
  client = reader.user.client
  sent = client.post_call(Server.homes.mine()).body + client.post_call(Server.listing.mine()).body
  for other in cast {
    if other.email == reader.email { continue }
    is_told = reader.part is :keeper and other.house == reader.house and other.part is not :outsider
    expect sent.contains(other.email) == is_told
    expect sent.contains(other.name) == is_told
  }
}
