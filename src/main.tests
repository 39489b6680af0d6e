// These tests run the real server on a simulated network, disk and clock.
import server/scenarios { anonymous }

with scenarios

fn with_server(scene: fn()) { scenarios.run(main, scene) }

test "a new survey has every category, and no weighings" {
  with_server(() => {
    reply = anonymous().get("/categories")
    for at, name in ["adult_male", "adult_female", "child", "carry_on_bag"] {
      expect reply.text_at("categories.{at}.category") == name
      expect reply.int_at("categories.{at}.count") == 0
      expect reply.json_at("categories.{at}.mean_kg") == "null"
    }
  })
}

test "a category with no weighings is refused a standard mass" {
  with_server(() => {
    refusal = anonymous().get("/categories/child/standard-mass")
    expect refusal.status() == 409 and refusal.text_at("error") == "sample_too_small"
    expect refusal.int_at("still_needed") == 30
    expect anonymous().get("/categories").json_at("categories.2.standard_mass_kg") == "null"
    expect anonymous().get("/categories/pilot/standard-mass").status() == 404
  })
}
