// What the server saves, and the rules that it follows. Rows are held in memory, and each change is
// synced to a log on disk before the reply is sent.
import time
import server/members
import server/saved_state
import server/store
import ./roles { Role }

// A form shows the message that follows each `where`.
pub type UserName = Text
  where not it.is_blank() and it.char_count() <= 100, "Enter a name of up to 100 characters."

pub type Title = Text
  where not it.is_blank() and it.char_count() <= 60, "Enter a name of up to 60 characters."

pub data VoyageDetails { title: Title, ship: Title, port_name: Title, arrives: time.Date }

pub data Voyage { details: VoyageDetails }

// `watch_id` is none once they've been taken off the voyage. Their row stays, so that they can be
// put back, and can't come back as its officer.
pub data Trainee { name: UserName, watch_id: Text? }

pub type State {
  // By user id. Show these to others, and not email addresses.
  pub names: store.Table<Text, UserName> = store.Table(),
  pub voyages: store.Table<Text, Voyage> = store.Table(),            // by id
  pub watches: store.Table<(Text, Text), Title> = store.Table(),     // by voyage and id
  pub trainees: store.Table<(Text, Text), Trainee> = store.Table(),  // by voyage and user id
}

pub State is store.Tables

pub const database = saved_state.Database<State>.new()

// Users sign in with an email address that they've shown is theirs. Their session is in a cookie.
pub const store_options: saved_state.Options = saved_state.Options {
  members: members.Options {
    token_transport: :cookie,
    names: :confirmed_emails,
    // So that an admin who leaves can be removed by another. Any admin can then demote or disable
    // the rest, so say that in your README.
    top_role: Role.admin.rank(),
  },
}

pub State is saved_state.Stored {
  keeps_members = true
  keeps_jobs = true
  staff_role = Role.officer.rank()  // The lowest rank for an export that takes `Staff`.

  // This runs after every change, whichever mutation, job or sign-up made it. If a rule is broken,
  // nothing is saved. To add a rule, copy one of these, and test it in state.tests.
  fn rules(before: State, after: State, edit tx: saved_state.Tx) {
    // A new table won't compile until it's listed here.
    State { names, voyages, watches, trainees } = after

    only_own_name = names.all_changes(before.names, (member_id, _, _) => member_id == tx.user_id)
    tx.guard_rule(
      "only staff can set someone else's name",
      only_own_name or tx.role >= Role.officer.rank(),
    )

    by_officers = voyages.all_changes(before.voyages, (id, _, _) => before.is_by_officer(tx, id))
      and watches.all_changes(before.watches, (key, _, _) => before.is_by_officer(tx, key.0))
      and trainees.all_changes(before.trainees, (key, _, _) => before.is_by_officer(tx, key.0))
    kept_by_officers = tx.keeps_rule("only its officers change a voyage or its crew", by_officers)
    proved require kept_by_officers

    stay_trainees = trainees.all_changes(before.trainees, (key, _, trainee) => {
      trainee is not none or not voyages.has(key.0)
    })

    kept_trainees = tx.keeps_rule("a voyage never forgets who its trainees were", stay_trainees)
    proved require kept_trainees
  }
}

// The rules don't ask access.stet, so that one mistake can't get past both.
fn State.is_by_officer(self, tx: saved_state.Tx, voyage_id: Str) -> Bool {
  tx.role >= Role.officer.rank() and not @trainees.has((voyage_id, tx.user_id))
}
