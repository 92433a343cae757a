import server/scenarios { anonymous, kill, start }
import ./directory
import ./main { play }
import ./parish { admin, all_to, joined }

with scenarios

test "nobody is listed for members until they choose to be, and they can take it back" {
  play(() => {
    (ann, bo) = (joined("Ann Lee"), joined("Bo Kim"))
    expect bo.reads().is_empty()
    ann.choose(Choices { name: :members })
    expect bo.reads() == ["Ann Lee"]
    ann.choose(Choices {})
    expect bo.reads().is_empty()
  })
}

test "a visitor can't read the directory, and an admin who isn't on the roll has no listing" {
  play(() => {
    joined("Ann Lee").choose(all_to(:booklet))
    expect anonymous().send(Server.directory.list()) fails e and e.kind is :signed_out
    expect admin().send(Server.listing.choose(Edit.of(Choices {}, all_to(:booklet)))) fails e
      and e.message.contains("You aren't on the roll")
  })
}

test "a save from an old screen can't widen what has since been narrowed" {
  play(() => {
    (ann, bo) = (joined("Ann Lee"), joined("Bo Kim"))
    ann.choose(all_to(:members))
    ann.choose(all_to(:clergy))
    late = Edit.of(all_to(:members), Choices { ..all_to(:members), phone: :booklet })
    expect ann.client.send(Server.listing.choose(late)) fails e and e.code == "changed_elsewhere"
    expect bo.reads().is_empty()
  })
}

test "a repeat of an old save doesn't undo a later one, even after a restart" {
  play(() => {
    (ann, bo) = (joined("Ann Lee"), joined("Bo Kim"))
    same_call = ann.client.with_header("idempotency-key", "first-choice")
    widen = Server.listing.choose(Edit.of(Choices {}, all_to(:booklet)))
    _ = same_call.send(widen)
    ann.choose(Choices {})
    kill()
    start([])
    _ = same_call.send(widen)
    expect bo.reads().is_empty()
  })
}
