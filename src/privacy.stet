// Proves that the two functions that can read a party give nothing away, even in a refusal. Each
// proof asks twice, with other details saved, and gets the same answer. Nothing calls this code.
import calls { CallError }
import time { Date }
import server/backend { User }
import server/private_rows { Private }
import ./access
import ./promises
import ./state { Party, State }

pub type Question = as_agent(tour_id: Text) | as_keeper(tour_id: Text, inn_id: Text, date: Date)

type Answer = given(Party) | refused(CallError)

fn answer(db: State, user: User, today: Date, question: Question) -> Answer {
  party = match question {
    :as_agent(tour_id) => access.party_of(db, user, tour_id) catch refusal {
      return :refused(refusal)
    }
    :as_keeper(tour_id, inn_id, date) => access.guest(
      db, user, today, tour_id, inn_id, date,
    ) catch refusal {
      return :refused(refusal)
    }
  }

  :given(party)
}

// Someone who isn't a tour's agent learns nothing of its party unless it's their guest. Even then,
// they learn only its name once it has canceled or finished, or has given their night up.
pub fn hidden_details_change_no_answer(
  edit db: State,
  user: User,
  today: Date,
  question: Question,
  tour_id: Text,
  one: Party,
  other: Party,
) -> ProofOnly<Bool> fails nothing {
  claim result

  tour = db.tours.get(tour_id) else return proof_only(true)
  spec is_host = any stop in tour.stops { promises.is_host(db, user, stop.inn_id) }
  spec was_host = question is :as_keeper(_, inn_id, date)
    and promises.is_host(db, user, inn_id)
    and promises.gave_up(db, tour_id, inn_id, date)
  spec may_differ = promises.is_agent_of(user, tour)
    or (is_host and (promises.may_contact(user, tour, today) or one.name != other.name))
    or (was_host and one.name != other.name)

  db.parties.put(tour_id, Private(tour.agent_id, one))
  first = answer(db, user, today, question)
  db.parties.put(tour_id, Private(tour.agent_id, other))
  second = answer(db, user, today, question)
  proof_only(may_differ or identical(first, second))
}
