// Each category's figures and standard mass, as JSON and as a sheet.
import server/scenarios { anonymous }
import ../main { with_server }
import ./helpers { readings, tally_of, upload }

with scenarios

test "a new survey has every category, and no weighings" {
  with_server(() => {
    reply = anonymous().get("/categories")
    for at, name in ["adult_male", "adult_female", "child", "carry_on_bag"] {
      expect reply.text_at("categories.{at}.category") == name
      expect reply.int_at("categories.{at}.count") == 0
      expect reply.json_at("categories.{at}.mean_kg") == "null"
    }
  })
}

test "a category with no weighings is refused a standard mass" {
  with_server(() => {
    refusal = anonymous().get("/categories/child/standard-mass")
    expect refusal.status() == 409 and refusal.text_at("error") == "sample_too_small"
    expect refusal.int_at("still_needed") == 30
    expect anonymous().get("/categories").json_at("categories.2.standard_mass_kg") == "null"
    expect anonymous().get("/categories/pilot/standard-mass").status() == 404
  })
}

test "a mass is refused until enough weighings are uploaded, and is then rounded up" {
  with_server(() => {
    expect tally_of(upload(readings(1, 598))) == (598, 0, 0)
    refusal = anonymous().get("/categories/adult_male/standard-mass")
    expect refusal.status() == 409 and refusal.int_at("still_needed") == 2

    expect tally_of(upload(readings(599, 600) + "G1,601,F,65.0")) == (3, 0, 0)
    expect anonymous().get("/categories/adult_male/standard-mass").int_at("standard_mass_kg") == 81
    figures = anonymous().get("/categories")
    expect figures.json_at("categories.0")
      == `{"category":"adult_male","count":600,"mean_kg":80.10,"required":600,"still_needed":0,"standard_mass_kg":81}`
    expect figures.json_at("categories.1")
      == `{"category":"adult_female","count":1,"mean_kg":65.00,"required":30,"still_needed":29,"standard_mass_kg":null}`
  })
}

test "each category's standard mass is its own, and agrees with the list" {
  with_server(() => {
    masses = [
      ("adult_male", "88.1", 89),
      ("adult_female", "70.0", 70),
      ("child", "34.9", 35),
      ("carry_on_bag", "6.5", 7),
    ]
    for at, (name, mass, kg) in masses {
      path = "/categories/{name}/standard-mass"
      _ = upload(readings(0, 28, name, [mass], scale: "G{at}"))
      refusal = anonymous().get(path)
      expect refusal.status() == 409
      expect refusal.body
        == `{"error":"sample_too_small","message":"The sample is too small. It needs 1 more weighing.","still_needed":1}`

      _ = upload("G{at},29,{name},{mass}")
      published = anonymous().get(path)
      expect published.status() == 200
      expect published.body == "\{\"category\":\"{name}\",\"standard_mass_kg\":{kg}}"
      expect anonymous().get("/categories").int_at("categories.{at}.standard_mass_kg") == kg
    }
  })
}

test "the sheet has each category's figures, and no mass for one that's refused" {
  with_server(() => {
    _ = upload(readings(1, 600) + "G2,1,B,7.0\nG2,2,B,7.1")
    sheet = anonymous().get("/categories.csv")
    expect sheet.header("content-type") == "text/csv; charset=utf-8"
    expect sheet.body.lines() == [
      "category,count,mean_kg,required,still_needed,standard_mass_kg",
      "adult_male,600,80.10,600,0,81",
      "adult_female,0,,30,30,",
      "child,0,,30,30,",
      "carry_on_bag,2,7.05,30,28,",
    ]
  })
}

test "a mass comes from the exact mean, and one far heavier weighing takes it back" {
  with_server(() => {
    path = "/categories/adult_male/standard-mass"
    _ = upload(readings(1, 29, "M", ["80.0"]) + "G1,30,M,80.1\n")
    expect anonymous().get("/categories.csv").body.lines()[1] == "adult_male,30,80.00,30,0,81"
    published = anonymous().get(path)
    expect published.status() == 200 and published.int_at("standard_mass_kg") == 81

    _ = upload("G1,31,M,300.0\n")
    expect anonymous().get("/categories.csv").body.lines()[1] == "adult_male,31,87.10,7906,7875,"
    refusal = anonymous().get(path)
    expect refusal.status() == 409
    expect refusal.text_at("message") == "The sample is too small. It needs 7,875 more weighings."
  })
}
