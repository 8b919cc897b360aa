// An officer makes boarding passes, with which trainees choose a password when no mail can reach
// them. Using one is in gangway.stet.
import calls
import server/backend { After, Staff, Tx }
import server/members
import server/password_reset
import ./access
import ./mail_settings
import ./pass_codes
import ./roles { Role }
import ./roster { Shipmate }
import ./state { database, PassRecord, State, WorkingPass }

const lifetime = 720h  // 30 days

pub data Pass { trainee: Shipmate, signs_in_as: Text, code: Text, expires: Moment }

pub data Skipped { key id: Text, name: Text, reason: Text }

// What the officer is sent, just once. `site_url` is none unless SITE_URL is set.
pub data Batch { passes: List<Pass> = [], skipped: List<Skipped> = [], site_url: Text? }

// If they have a password, this is refused with the code "has_password" until the officer agrees to
// end it.
export mutation make_one(
  _: Staff,
  voyage_id: Text,
  id: Text,
  may_end_password: Bool,
) -> After<OnePass, Batch> {
  After(OnePass { voyage_id, id, may_end_password, site_url: mail_settings.public_url() })
}

data OnePass { voyage_id: Text, id: Text, may_end_password: Bool, site_url: Text? }

OnePass is backend.Change {
  fn save(self, staff: Staff, edit db: State, edit tx: Tx) -> Batch {
    _ = access.acting_officer(db, tx, @voyage_id)
    trainee = roster.shipmate(db, @voyage_id, @id)
    pass = make(edit db, edit tx, staff, trainee, @may_end_password)
    Batch { passes: [pass], site_url: @site_url }
  }
}

// For everyone aboard who has no password, by watch and then name.
export mutation make_all(
  _: Staff,
  voyage_id: Text,
  replaces_working: Bool,
) -> After<AllPasses, Batch> {
  After(AllPasses { voyage_id, replaces_working, site_url: mail_settings.public_url() })
}

data AllPasses { voyage_id: Text, replaces_working: Bool, site_url: Text? }

AllPasses is backend.Change {
  fn save(self, staff: Staff, edit db: State, edit tx: Tx) -> Batch {
    _ = access.acting_officer(db, tx, @voyage_id)
    var batch = Batch { site_url: @site_url }
    for trainee in roster.aboard(db, @voyage_id) {
      if tx.members.get(trainee.id)?.invited == false { continue }
      if has_working_pass(db, trainee.id, tx.now) and not @replaces_working { continue }
      _ = account_for_pass(db, tx, trainee.id) catch refusal {
        batch.skipped.push(Skipped { id: trainee.id, name: trainee.name, reason: refusal.message })
        continue
      }

      batch.passes.push(make(edit db, edit tx, staff, trainee, false))
    }

    batch
  }
}

// Returns their account, or fails with the reason that the caller can't make their pass.
fn account_for_pass(db: State, tx: Tx, id: Str) -> members.Member {
  access.check_is_no_shipmate(db, tx.user_id, id)
  account = tx.members.get(id) else fail calls.not_found("Their invitation has been withdrawn.")
  if account.disabled {
    fail calls.invalid("Their account has been disabled. Enable it under People first.")
  }

  if account.role >= Role.officer.rank() {
    fail calls.invalid("They're an officer now, so they can't have a pass.")
  }

  account
}

// Whoever makes a pass can sign in as its trainee, so every pass is made here.
pub fn make(
  edit db: State,
  edit tx: Tx,
  staff: Staff,
  trainee: Shipmate,
  may_end_password: Bool,
) -> Pass {
  account = account_for_pass(db, tx, trainee.id)
  has_password = not account.invited
  if has_password and not may_end_password {
    fail calls.invalid("A pass would end {trainee.name}'s password.").with_code("has_password")
  }

  permission = members.as_staff(staff)
  if has_password {
    members.set_password(edit tx, trainee.id, members.no_password(), permission, database)
  }

  // This ends every earlier link, even one that's still waiting to be mailed, which neither
  // `set_password` nor `end_sessions` does. Nobody is given its code.
  _ = password_reset.invite_by_hand(edit tx, account.name, permission, database)

  record_id = tx.new_id()
  db.pass_records.insert((trainee.id, record_id), PassRecord {
    maker_id: tx.user_id,
    maker_name: db.names.get(tx.user_id) else "",
    made_at: tx.now,
    ended_password: has_password,
  })

  (code, expires) = (pass_codes.new_code(), tx.now + lifetime)
  db.working_passes.put(trainee.id, WorkingPass {
    record_id,
    code_hash: pass_codes.hash(code),
    expires,
  })

  tx.mark_response_secret()  // Otherwise the reply would be saved, with the code in it.
  Pass { trainee, signs_in_as: account.name, code, expires }
}

pub fn has_working_pass(db: State, id: Str, now: Moment) -> Bool {
  db.working_passes.get(id) is some(pass) and now < pass.expires
}

// Only a pass takes a password away, so the record remembers any that the account no longer has.
pub fn has_had_password(db: State, account: members.Member) -> Bool {
  not account.invited
    or db.pass_records.all().under(account.id).values().any(record => record.ended_password)
}
