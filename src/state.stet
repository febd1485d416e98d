// The server's tables. Rows are held in memory, and each change is synced to a log on disk before
// the reply is sent. The rest of this module is in state/, and the rules for a change are in
// rules/.
import unicode
import server/members
import server/private_rows { Private }
import server/saved_state
import server/store
import ../share/spelling { look_of }
import ./consent
import ./history { Entry, Event, Report }
import ./lease { Lease }
import ./ownership { Ownership }
import ./poll { Poll, Stake }
import ./roles { Role }
import ./rules/history_rules
import ./rules/lease_rules
import ./rules/owner_rules
import ./rules/report_rules
import ./rules/staff_rules
import ./rules/tract_rules
import ./signing { Appointment }
import ./stamp { Stamp }
import ./texts { Line, Name, Note }

part state/rows, state/indexes, state/lookups, state/answers, state/adding

// An entry's key is its lease's id and then its own, so a lease's entries are in order of time.
pub type EntryKey = (Text, Text)

pub type State {
  pub names: store.Table<Text, Name> = store.Table(),  // the staff's, by user id
  pub owners: store.Table<Text, Owner, store.InMemory, OwnerIndexes> = store.Table(),
  pub tracts: store.Table<Text, Tract, store.InMemory, TractIndexes> = store.Table(),
  pub leases: store.Table<Text, Lease, store.InMemory, LeaseIndexes> = store.Table(),
  pub entries: store.Table<EntryKey, Entry, store.InMemory, EntryIndexes> = store.Table(),

  // Who last sent each unaccepted invitation, by the invitee's id. An earlier release didn't say.
  pub inviters: store.Table<Text, Text, store.InMemory, InviterIndexes> = store.Table(),

  // The names that staff have given up, by user id. The oldest comes first.
  pub former_names: store.Table<Text, List<Name>> = store.Table(),
}

pub State is store.Tables

pub const database = saved_state.Database<State>.new()

// Users sign in with an email address that they've shown is theirs. Their session is in a cookie.
pub const store_options: saved_state.Options = saved_state.Options {
  members: members.Options {
    token_transport: :cookie,
    names: :confirmed_emails,
    top_role: Role.officer.rank(),  // so that an officer who leaves can be removed by another
  },
}

pub State is saved_state.Stored {
  keeps_members = true
  keeps_jobs = true
  staff_role = Role.officer.rank()  // An export that takes `Staff` is only for officers.

  // This runs after every change, and nothing is saved if a rule is broken. Each `keeps_rule` in
  // these files is also proved for every mutation.
  fn rules(before: State, after: State, edit tx: saved_state.Tx) {
    // A new table won't compile until it's listed here, so that it isn't left without rules.
    State { names: _, owners: _, tracts: _, leases: _, entries: _, inviters: _, former_names: _ } =
      after

    staff_rules.check(before, after, edit tx)
    owner_rules.check(before, after, edit tx)
    tract_rules.check(before, after, edit tx)
    lease_rules.check(before, after, edit tx)
    report_rules.check(before, after, edit tx)
    history_rules.check(before, after, edit tx)

    // A change of terms sets aside every earlier answer, which follows from the invariants. This
    // line has to stay here. Only a function with a `proved require` of its own leaves those in
    // the files above to each mutation, and otherwise they'd have to hold of any change at all.
    if not tx.skips_proof {
      proved require if consent.has_only_issued_versions(before) {
        consent.new_terms_start_afresh(before, after)
      }
    }
  }

  // These run after every change too, and a start runs them on rows that another release saved.
  fn invariants(before: State, after: State, edit checks: saved_state.Checks) {
    is_issued = after.entries.all_changes(before.entries, (key, _, now) => {
      entry = now else return true
      after.leases.get(key.0) is some(saved) and entry.version <= saved.version()
    })

    stays_issued = after.leases.all_changes(before.leases, (_, was, now) => {
      earlier = was else return true
      now is some(later) and later.version() >= earlier.version()
    })

    checks.guard_rule("each entry is about terms that have been issued", is_issued and stays_issued)

    // This step is for a start, when every entry is new.
    proved require every key: EntryKey {
      if checks.have_passed()
          and before.entries.row(key) is none
          and after.entries.row(key) is some(entry) {
        after.leases.row(key.0) is some(saved) and entry.version <= saved.version()
      }
    }

    proved require if consent.has_only_issued_versions(before) and checks.have_passed() {
      consent.has_only_issued_versions(after)
    }
  }
}
