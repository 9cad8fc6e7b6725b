// A State for the tests that call a module directly, without a server.
import server/saved_state
import ./access { Lawyer }
import ./state { Client, Keywords, Matter, Person, State }
import ./terms { Terms }

// Ann is a lawyer in that zone. Each matter is given by its code and its keywords, and belongs to a
// client who bills in increments of 6.
pub fn firm_with(matters: [(Text, Keywords)] = [], zone: Text = "UTC") -> State {
  var state = State {}
  state.people.put("ann", Person { name: "ann", role: :lawyer })
  state.time_zones.put("ann", zone)
  state.clients.put("C", Client { name: "A client", terms: Terms { increment_minutes: 6 } })
  for (code, keywords) in matters {
    state.matters.put(code, Matter { client: "C", name: "A matter", keywords })
  }

  state
}

// She has the zones that the State has now, so add any moves first.
pub fn ann_in(state: State) -> Lawyer {
  access.writer_for(state, saved_state.fake_tx("ann", Moment.epoch()))
}
