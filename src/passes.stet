// An officer makes boarding passes, with which trainees choose a password when no mail can reach
// them. Using one is in gangway.stet.
import calls
import server/backend { After, Staff, Tx }
import server/members
import server/password_reset
import ./access
import ./mail_settings
import ./pass_codes
import ./roles { Role }
import ./roster { Shipmate }
import ./state { database, PassRecord, State, WorkingPass }

const lifetime = 720h  // 30 days

pub data Pass { trainee: Shipmate, signs_in_as: Text, code: Text, expires: Moment }

// What the officer is sent, just once. `site_url` is none unless SITE_URL is set.
pub data Batch { passes: List<Pass>, site_url: Text? }

export mutation make_one(_: Staff, voyage_id: Text, id: Text) -> After<OnePass, Batch> {
  After(OnePass { voyage_id, id, site_url: mail_settings.public_url() })
}

data OnePass { voyage_id: Text, id: Text, site_url: Text? }

OnePass is backend.Change {
  fn save(self, staff: Staff, edit db: State, edit tx: Tx) -> Batch {
    _ = access.acting_officer(db, tx, @voyage_id)
    trainee = roster.shipmate(db, @voyage_id, @id)
    Batch { passes: [make(edit db, edit tx, staff, trainee)], site_url: @site_url }
  }
}

// Returns their account, or fails with the reason that the caller can't make their pass.
fn account_for_pass(db: State, tx: Tx, id: Str) -> members.Member {
  access.check_is_no_shipmate(db, tx, id)
  account = tx.members.get(id) else fail calls.not_found("Their invitation has been withdrawn.")
  if account.disabled {
    fail calls.invalid("Their account has been disabled. Enable it under People first.")
  }

  if account.role >= Role.officer.rank() {
    fail calls.invalid("They're an officer now, so they can't have a pass.")
  }

  account
}

// Whoever makes a pass can sign in as its trainee, so every pass is made here.
pub fn make(edit db: State, edit tx: Tx, staff: Staff, trainee: Shipmate) -> Pass {
  account = account_for_pass(db, tx, trainee.id)
  if not account.invited { fail calls.invalid("{trainee.name} has a password.") }

  // This ends every earlier link, even one that's still waiting to be mailed, which `end_sessions`
  // wouldn't. Nobody is given its code.
  _ = password_reset.invite_by_hand(edit tx, account.name, members.as_staff(staff), database)

  record_id = tx.new_id()
  db.pass_records.insert((trainee.id, record_id), PassRecord {
    maker_id: tx.user_id,
    maker_name: db.names.get(tx.user_id) else "",
    made_at: tx.now,
  })

  (code, expires) = (pass_codes.new_code(), tx.now + lifetime)
  db.working_passes.put(trainee.id, WorkingPass {
    record_id,
    code_hash: pass_codes.hash(code),
    expires,
  })

  tx.mark_response_secret()  // Otherwise the reply would be saved, with the code in it.
  Pass { trainee, signs_in_as: account.name, code, expires }
}
