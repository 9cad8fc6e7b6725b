// The firm's clients and matters.
import server/scenarios
import ../main { with_server }
import ./firm { hire, join, open_firm, usual_firm }

test "billing staff keep the clients and matters, and lawyers read them" with scenarios {
  with_server(() => {
    (clerk, ann, stranger) = (open_firm(usual_firm), hire("ann", "lawyer"), join("zed").client)
    expect ann.get("/clients").int_at("items.1.terms.increment_minutes") == 15
    first = ann.get("/matters?limit=2")
    expect ann.get("/matters?cursor={first.text_at("next")}").text_at("items.0.code") == "BIRCH-1"

    for path in ["/clients", "/matters"] { expect stranger.get(path).status() == 403 }
    expect ann.put("/clients/X", `{"name":"X","terms":{"increment_minutes":6}}`).status() == 403
    expect ann.put("/matters/X", `{"client":"ACME","name":"X"}`).status() == 403
    expect clerk.put("/clients/X", `{"name":"X","terms":{"increment_minutes":0}}`).status() == 400
  })
}

test "a matter needs a client, and stays with them" with scenarios {
  with_server(() => {
    clerk = open_firm(usual_firm)
    expect clerk.put("/matters/X", `{"client":"X","name":"X"}`).text_at("error") == "unknown_client"
    expect clerk.put("/matters/ACME-1", `{"client":"BIRCH","name":"Lease"}`).status() == 409
    expect clerk.put("/matters/ACME-1", `{"client":"ACME","name":"New lease"}`).status() == 200
  })
}
