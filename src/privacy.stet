// Proves that billing staff learn nothing of a lawyer's traces or answers. Nothing calls this code.
import error
import server/http { Response }
import ./access
import ./billing
import ./clients { NewClient, NewMatter }
import ./paging
import ./state { Code, State, Status }

// Every route that billing staff may use, apart from those about their own account. Add a case for
// each new one.
pub type Call =
  | list_entries(billing.Wanted)
  | set_status(Text, Status)
  | list_clients(paging.Wanted)
  | put_client(Code, NewClient)
  | list_matters(paging.Wanted)
  | put_matter(Code, NewMatter)

fn reply_to(edit state: State, user_id: Str, call: Call) -> Response {
  match call {
    :list_entries(wanted) => http.json_of(200, billing.listing(state, user_id, wanted))
    :set_status(id, status) => billing.set_status(edit state, user_id, id, status)
    :list_clients(wanted) => http.json_of(200, clients.client_listing(state, user_id, wanted))
    :put_client(code, new) => clients.save_client(edit state, user_id, code, new)
    :list_matters(wanted) => http.json_of(200, clients.matter_listing(state, user_id, wanted))
    :put_matter(code, new) => clients.save_matter(edit state, user_id, code, new)
  }
}

type Outcome = replied(Response) | refused(error.Error)

fn outcome_of(edit state: State, user_id: Str, call: Call) -> Outcome {
  :replied(reply_to(edit state, user_id, call) catch refusal { return :refused(refusal) })
}

// Take two firms with the same people, clients, matters and entries, whatever else they hold. A
// call gets the same reply or refusal in both, and leaves those four tables the same for the next
// call.
pub fn billing_learns_nothing_else(
  edit firm: State,
  edit twin: State,
  user_id: Str,
  call: Call,
) -> ProofOnly<Bool> fails nothing {
  claim result

  twin.people = copy firm.people
  twin.clients = copy firm.clients
  twin.matters = copy firm.matters
  twin.entries = copy firm.entries

  first = outcome_of(edit firm, user_id, call)
  second = outcome_of(edit twin, user_id, call)
  proof_only(
    identical(first, second)
      and identical(firm.people, twin.people)
      and identical(firm.clients, twin.clients)
      and identical(firm.matters, twin.matters)
      and identical(firm.entries, twin.entries)
  )
}
