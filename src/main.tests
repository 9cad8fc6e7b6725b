// These tests run the real server on a simulated network, disk and clock.
import server/scenarios
import ./firm { appoint, join, manager_settings }

fn with_server(scene: fn()) { scenarios.run(main, settings: manager_settings, scene) }

// ## People

test "only the manager gives out roles" with scenarios {
  with_server(() => {
    ann = join("ann")
    expect ann.client.put("/people/{ann.id}", `{"role":"billing"}`).status() == 403
    expect appoint(ann.id, "lawyer").text_at("role") == "lawyer"
    expect appoint(ann.id, "judge").status() == 400
    expect appoint("nobody", "lawyer").status() == 404
  })
}
