// An officer could use a pass themselves, so its trainee can see every one that was made for them.
import server/backend { User }
import ./access
import ./berths
import ./state { State }

pub data ListedPass { key id: Text, maker: Text, made_at: Moment, ended_password: Bool }

spec fn shows_every_pass(db: State, trainee_id: Str, listed: [ListedPass]) -> Bool {
  every id: Text {
    if db.pass_records.row((trainee_id, id)) is some(record) {
      any it in listed {
        it.id == id
          and it.maker == record.maker_name
          and it.made_at == record.made_at
          and it.ended_password == record.ended_password
      }
    }
  }
}

// The oldest comes first.
fn list(db: State, trainee_id: Str) -> List<ListedPass> {
  db.pass_records.all().under(trainee_id).to_list().map(((key, record)) => ListedPass {
    id: key.1,
    maker: record.maker_name,
    made_at: record.made_at,
    ended_password: record.ended_password,
  })
}

export query mine(user: User, db: State) -> List<ListedPass> {
  claim succeeds and shows_every_pass(db, user.id, result)
  claim succeeds and every it in result { db.pass_records.row((user.id, it.id)) is not none }

  list(db, user.id)
}

export query of_trainee(user: User, db: State, voyage_id: Text, id: Text) -> List<ListedPass> {
  claim if succeeds {
    access.is_officer_of(db, voyage_id, user.id, user.role)
      and not access.are_shipmates(db, user.id, id)
      and shows_every_pass(db, id, result)
  }

  _ = access.officer(db, user, voyage_id)
  _ = berths.saved_trainee(db, voyage_id, id)
  access.check_is_no_shipmate(db, user.id, id)
  list(db, id)
}
