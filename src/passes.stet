// An officer makes boarding passes, with which trainees choose a password when no mail can reach
// them. Using one is in gangway.stet.
import calls
import server/backend { After, Staff, Tx }
import server/members
import server/password_reset
import ./access
import ./mail_settings
import ./pass_codes
import ./roles { Role }
import ./roster { Shipmate }
import ./state { database, PassRecord, State, WorkingPass }
import ./ways_in

const lifetime = 720h  // 30 days

pub data Pass { trainee: Shipmate, signs_in_as: Text, code: Text, expires: Moment }

pub data Skipped { key id: Text, name: Text, reason: Text }

// What the officer is sent, just once. `site_url` is none unless SITE_URL is set.
pub data Batch { passes: List<Pass> = [], skipped: List<Skipped> = [], site_url: Text? }

// If they have a password, this is refused with the code "has_password" until the officer agrees to
// end it.
export mutation make_one(
  _: Staff,
  voyage_id: Text,
  id: Text,
  may_end_password: Bool,
) -> After<OnePass, Batch> {
  After(OnePass { voyage_id, id, may_end_password, site_url: mail_settings.public_url() })
}

data OnePass { voyage_id: Text, id: Text, may_end_password: Bool, site_url: Text? }

OnePass is backend.Change {
  fn save(self, staff: Staff, edit db: State, edit tx: Tx) -> Batch {
    claim identical(db.notes, old db.notes)
    claim before make(_, _, _, _, agreed) { agreed == @may_end_password }

    _ = access.acting_officer(db, tx, @voyage_id)
    trainee = roster.shipmate(db, @voyage_id, @id)
    pass = make(edit db, edit tx, staff, trainee, @may_end_password)
    Batch { passes: [pass], site_url: @site_url }
  }
}

// For everyone aboard who has no password, by watch and then name.
export mutation make_all(
  _: Staff,
  voyage_id: Text,
  replaces_working: Bool,
) -> After<AllPasses, Batch> {
  After(AllPasses { voyage_id, replaces_working, site_url: mail_settings.public_url() })
}

data AllPasses { voyage_id: Text, replaces_working: Bool, site_url: Text? }

AllPasses is backend.Change {
  fn save(self, staff: Staff, edit db: State, edit tx: Tx) -> Batch {
    claim identical(db.notes, old db.notes)
    claim before make(_, _, _, _, agreed) { not agreed }

    _ = access.acting_officer(db, tx, @voyage_id)
    var batch = Batch { site_url: @site_url }
    for trainee in roster.aboard(db, @voyage_id) {
      // What the rules on passes need to know of those that have been made so far.
      invariant every key: (Text, Text) {
        db.pass_records.row(key) == old db.pass_records.row(key)
          or (old db.pass_records.row(key) is none
            and not access.are_shipmates(old db, tx.user_id, key.0))
      }

      known = ways_in.known_to(db, tx.members, tx.user_id, trainee.id, tx.now)
      if known.password is :chosen or (known.has_pass and not @replaces_working) { continue }
      _ = ways_in.account_for(db, tx, trainee.id, :pass) catch refusal {
        batch.skipped.push(Skipped { id: trainee.id, name: trainee.name, reason: refusal.message })
        continue
      }

      batch.passes.push(make(edit db, edit tx, staff, trainee, false))
    }

    batch
  }
}

// Whoever makes a pass can sign in as its trainee, so every pass is made here.
pub fn make(
  edit db: State,
  edit tx: Tx,
  staff: Staff,
  trainee: Shipmate,
  may_end_password: Bool,
) -> Pass {
  claim if succeeds {
    (old tx).members.get(trainee.id) is some(member)
      and member.role < Role.officer.rank()
      and not member.disabled
      and not access.are_shipmates(old db, (old tx).user_id, trainee.id)
  }

  // It only ends this trainee's password, and only if the officer has agreed.
  claim before members.set_password(_, id, _, _, _) { id == trainee.id and may_end_password }

  // The printed code is filed under the trainee whose name is beside it, for 30 days, and its
  // record says whether they had a password.
  claim if succeeds {
    result.trainee == trainee
      and db.working_passes.row(trainee.id) is some(saved)
      and saved.code_hash == pass_codes.hash(result.code)
      and saved.expires == (old tx).now + 24h * 30
      and db.pass_records.row((trainee.id, saved.record_id)) is some(record)
      and record.ended_password == ((old tx).members.get(trainee.id)?.invited == false)
  }

  account = ways_in.account_for(db, tx, trainee.id, :pass)
  has_password = not account.invited
  if has_password and not may_end_password {
    fail calls.invalid("A pass would end {trainee.name}'s password.").with_code("has_password")
  }

  permission = members.as_staff(staff)
  if has_password {
    members.set_password(edit tx, trainee.id, members.no_password(), permission, database)
  }

  // This ends every earlier link, even one that's still waiting to be mailed, which neither
  // `set_password` nor `end_sessions` does. Nobody is given its code.
  _ = password_reset.invite_by_hand(edit tx, account.name, permission, database)

  record_id = tx.new_id()
  db.pass_records.insert((trainee.id, record_id), PassRecord {
    maker_id: tx.user_id,
    maker_name: db.names.get(tx.user_id) else "",
    made_at: tx.now,
    ended_password: has_password,
  })

  (code, expires) = (pass_codes.new_code(), tx.now + lifetime)
  db.working_passes.put(trainee.id, WorkingPass {
    record_id,
    code_hash: pass_codes.hash(code),
    expires,
  })

  tx.mark_response_secret()  // Otherwise the reply would be saved, with the code in it.
  Pass { trainee, signs_in_as: account.name, code, expires }
}
