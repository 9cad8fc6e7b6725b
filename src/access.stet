// Who may do what. Handlers don't test the caller themselves.
import error
import ./state { State }

// Lawyers and billing staff may both read the firm's clients and matters.
pub fn permit_colleague(state: State, user_id: Str) {
  if state.role_of(user_id) == :no_access {
    fail error.forbidden("the manager hasn't given you a role", code: "no_role")
  }
}

pub fn permit_billing(state: State, user_id: Str) {
  claim succeeds == (state.people.row(user_id) is some(person) and person.role == :billing)

  if state.role_of(user_id) != :billing {
    fail error.forbidden("this is for billing staff", code: "not_billing")
  }
}
