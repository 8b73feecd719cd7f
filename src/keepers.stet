// An inn's keeper is always an enabled innkeeper.
import calls
import server/backend { Tx }
import server/members { Members }
import server/rules
import ./promises
import ./roles
import ./state { database, Inn, State }

// Why this person can't keep an inn, if they can't. Someone who has only been invited can.
fn objection(accounts: Members, id: Str) -> Text? {
  if accounts.get(id) is some(member) and roles.with_rank(member.role) is :innkeeper {
    if member.disabled { "That innkeeper is disabled." } else { none }
  } else {
    "That person isn't an innkeeper."
  }
}

pub fn check_keeper(tx: Tx, keeper_id: Text?) {
  if keeper_id is some(id) and objection(tx.members, id) is some(reason) {
    fail calls.invalid(reason, field: "keeper_id")
  }
}

// Takes everyone who can no longer keep an inn off theirs, and returns those inns' names in the
// route's order. Call it after changing an account.
pub fn drop_former(edit db: State, accounts: Members) -> List<Text> {
  claim promises.drops_former_keepers(old db, db, accounts)

  left = db.inns_in_order().filter(((_, inn)) => {
    inn.keeper_id is some(keeper_id) and objection(accounts, keeper_id) is not none
  })

  for done, (id, inn) in left {
    invariant every other: Text {
      if any entry in left[..done] { entry.0 == other } {
        (old db).inns.row(other) is some(was)
          and db.inns.row(other) == Inn { ..was, keeper_id: none }
      } else {
        db.inns.row(other) == (old db).inns.row(other)
      }
    }

    db.inns.put(id, Inn { ..inn, keeper_id: none })
  }

  left.map(((_, inn)) => Text(inn.name))
}

// Data from an earlier release may name former keepers, and no other change is saved while it does.
pub fn mend_saved_inns() {
  _ = database.change(rules.no_caller(), (db, tx) => drop_former(edit db, tx.members))
}
