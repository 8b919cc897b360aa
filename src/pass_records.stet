// An officer could use a pass themselves, so its trainee can see every one that was made for them.
import server/backend { User }
import ./access
import ./crew
import ./state { State }

pub data ListedPass { key id: Text, maker: Text, made_at: Moment, ended_password: Bool }

// The oldest comes first.
fn list(db: State, trainee_id: Str) -> List<ListedPass> {
  db.pass_records.all().under(trainee_id).to_list().map(((key, record)) => ListedPass {
    id: key.1,
    maker: record.maker_name,
    made_at: record.made_at,
    ended_password: record.ended_password,
  })
}

export query mine(user: User, db: State) -> List<ListedPass> { list(db, user.id) }

export query of_trainee(user: User, db: State, voyage_id: Text, id: Text) -> List<ListedPass> {
  _ = access.officer(db, user, voyage_id)
  _ = crew.saved_trainee(db, voyage_id, id)
  access.check_is_no_shipmate(db, user.id, id)
  list(db, id)
}
