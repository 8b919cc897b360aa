// The transaction of `crew.add`, which puts a list of trainees in a watch.
import server/backend { Staff, Tx }
import server/members
import ./access
import ./berths
import ./berths { Berth }
import ./crew_list
import ./crew_list { Newcomer }
import ./other_names
import ./people
import ./sign_in_names
import ./state { database, State }

pub data Addition {
  voyage_id: Text,
  watch_id: Text,
  newcomers: List<Newcomer>,
  agreed: List<Text>,
  has_mail: Bool,
}

// A line of the list, once it has an account.
data Arrival { id: Text, newcomer: Newcomer }

pub Addition is backend.Change {
  fn save(self, staff: Staff, edit db: State, edit tx: Tx) {
    claim if succeeds { other_names.keeps_names(old db, db, tx, @voyage_id, @agreed) }

    _ = access.acting_officer(db, tx, @voyage_id)

    // The accounts are settled first, so that each role is checked as it will be saved.
    arrivals = @newcomers.map(newcomer => {
      Arrival { id: @settle_account(edit db, edit tx, staff, newcomer), newcomer }
    })

    questions = arrivals.filter_map(it => {
      other_names.question_for(db, tx, @voyage_id, it.id, it.newcomer.name)
    })

    for i, arrival in arrivals {
      invariant every id: Text {
        db.trainees.row((@voyage_id, id)) == old db.trainees.row((@voyage_id, id))
          or (tx.members.get(id) is not none and any j in 0..i {
            arrivals[j].id == id
              and db.trainees.row((@voyage_id, id))?.name == arrivals[j].newcomer.name
          })
      }

      @bring_aboard(edit db, tx, arrival)
    }

    // This comes last, so that nobody is asked about a list that would be refused anyway.
    other_names.check_agreed(questions, @agreed)
  }
}

// Returns the id of the account that they'll sail on.
fn Addition.settle_account(
  self,
  edit db: State,
  edit tx: Tx,
  staff: Staff,
  newcomer: Newcomer,
) -> Text {
  address = newcomer.address
    else return add_account(edit tx, sign_in_names.make_up(tx.members, newcomer.name))
  found = tx.members.by_name(address)
  if found is some(account) { berths.check_may_sail(account, address) }

  // Anyone who has no password gets a new link. Inviting makes the account if there's none yet.
  if @has_mail and found?.invited != false {
    return people.send_invitation(edit db, edit tx, staff, address)
  }

  found?.id else add_uninvited(edit tx, staff, address)
}

fn add_uninvited(edit tx: Tx, staff: Staff, address: Str) -> Text {
  id = add_account(edit tx, address)
  members.confirm_address(edit tx, id, address, members.as_staff(staff), database)
  id
}

fn add_account(edit tx: Tx, take name: Text) -> Text {
  members.add_account(edit tx, name, members.no_password(), database).id
}

fn Addition.bring_aboard(self, edit db: State, tx: Tx, arrival: Arrival) {
  Arrival { id, newcomer } = arrival
  if newcomer.address is some(address)
      and db.trainees.get((@voyage_id, id)) is some(trainee)
      and trainee.watch_id is not none {
    fail crew_list.refusal("{address} is already aboard, as {trainee.name}.")
  }

  if not db.names.has(id) { db.names.put(id, newcomer.name) }
  berths.save(edit db, tx, @voyage_id, id, Berth { name: newcomer.name, watch_id: @watch_id })
}
