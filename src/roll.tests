import tasks
import server/scenarios
import ./account
import ./main { play }
import ./parish { admin, all_to, enrolled, joined, move, name_from, ordain, person }

with scenarios

fn headings() -> List<Text> { admin().send(Server.roll.list()).map(it => it.heading) }

test "a volunteer groups adults, and parts them again" {
  play(() => {
    (ann, bo) = (enrolled("Ann Lee"), enrolled("Bo Kim"))
    expect headings() == ["Kim", "Lee"]
    move(ann, beside: bo)
    expect headings() == ["Kim & Lee"]
    move(bo)
    expect admin().send(Server.roll.list()).map(it => (it.heading, it.absent_count))
      == [("Kim", 0), ("Lee", 1)]
  })
}

test "clergy see those who haven't chosen, but only while they're clergy" {
  play(() => {
    (_, tom) = (enrolled("Ann Lee"), joined("Tom Ray"))
    ordain(tom.id)
    expect tom.reads() == ["Ann Lee", "Tom Ray"]
    admin().send(Server.roll.set_clergy(Seen.of(person(tom.id)), false))
    expect tom.reads().is_empty()
  })
}

test "a volunteer can't mark themself as clergy, or move in with someone" {
  play(() => {
    (ann, vi) = (enrolled("Ann Lee"), joined("Vi Orr", role: :volunteer))
    own = Seen.of(person(vi.id))
    expect vi.client.send(Server.roll.set_clergy(own, true)) fails e
      and e.message == "Another volunteer has to mark you as clergy."
    expect vi.client.send(Server.roll.move(own, person(ann).household)) fails e
      and e.message == "Another volunteer has to move you in with others."
    expect vi.reads().is_empty()
  })
}

test "a volunteer can correct a name only until that adult has chosen" {
  play(() => {
    ann = joined("Ann Lea")
    _ = admin()
      .send(Server.roll.correct_name(ann.id, Edit.of(name_from("Ann Lea"), name_from("Ann Lee"))))
    ann.choose(all_to(:members))
    swap = Edit.of(name_from("Ann Lee"), name_from("Hidden Person"))
    expect admin().send(Server.roll.correct_name(ann.id, swap)) fails e and e.kind is :forbidden
    expect ann.reads() == ["Ann Lee"]
  })
}

test "someone who is taken off the roll is signed out and unlisted, unless they're a volunteer" {
  play(() => {
    (ann, vi) = (joined("Ann Lee"), joined("Vi Orr", role: :volunteer))
    ann.choose(all_to(:members))
    vi.client.send(Server.roll.remove(Seen.of(person(ann.id))))
    expect ann.client.send(Server.account.me()) fails e and e.kind is :signed_out
    expect vi.reads().is_empty()
    expect admin().send(Server.roll.remove(Seen.of(person(vi.id)))) fails e
      and e.message.contains("make them a member first")
  })
}

test "an adult isn't added if their invitation is refused" {
  play(() => {
    expect admin().send(Server.roll.add(name_from("Ann Lee"), "admin@example.com", none)) fails _
    expect headings().is_empty()
  })
}

test "an admin can join the roll once" {
  play(() => {
    admin().send(Server.roll.add_self(name_from("Ada Fry")))
    expect admin().send(Server.account.me()).name == "Ada Fry"
    expect admin().send(Server.roll.add_self(name_from("Ada Fry"))) fails e and e.kind is :invalid
  })
}

test "nobody is put into a household that has since emptied" {
  play(() => {
    (ann, bo) = (enrolled("Ann Lee"), enrolled("Bo Kim"))
    emptied = person(ann).household
    move(ann, beside: bo)
    expect admin().send(Server.roll.move(Seen.of(person(bo)), emptied)) fails e
      and e.message.contains("Nobody lives in that household")
  })
}

test "of two volunteers who move the same adult at once, one is told that it has changed" {
  play(() => {
    simulate(only: [], () => {
      volunteers = [admin(), joined("Vi Orr", role: :volunteer).client]
      seen = Seen.of(person(enrolled("Ann Lee")))
      targets = ["Bo Kim", "Cy Moss"].map(name => person(enrolled(name)).household)
      replies = tasks.map_index(2, i => volunteers[i].post_call(Server.roll.move(seen, targets[i])))
      expect replies.count(reply => reply.status() == 200) == 1
      expect replies.count(reply => reply.contains("changed_elsewhere")) == 1
    })
  })
}
