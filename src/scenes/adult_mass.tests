// The one mass for all adults, on its route and on the dashboard.
import server/scenarios { anonymous }
import ../main { with_server }
import ./helpers {
  adult_mass_at, expect_adults, expect_adults_refused, readings, upload, upload_id, withdraw,
}

with scenarios

test "the all-adult mass is for 80% men unless another mix is asked for, and isn't a category" {
  with_server(() => {
    _ = upload(readings(1, 30, "M", ["88.1"]) + readings(31, 60, "F", ["70.1"]))
    expect anonymous().get("/adult-mass").body
      == `{"male_percent":80,"mean_kg":84.50,"standard_mass_kg":85}`
    expect_adults(80, "84.50", 85)
    expect_adults(50, "79.10", 80)

    list = anonymous().get("/categories")
    expect list.int_at("categories.size") == 4
    expect [0, 1].map(at => list.int_at("categories.{at}.standard_mass_kg")) == [89, 71]
    expect anonymous().get("/categories.csv").body.lines()[1..] == [
      "adult_male,30,88.10,30,0,89",
      "adult_female,30,70.10,30,0,71",
      "child,0,,30,30,",
      "carry_on_bag,0,,30,30,",
    ]
  })
}

test "the mix is the one that's asked for, whoever was weighed" {
  with_server(() => {
    _ = upload(readings(1, 30, "M", ["90.0"]) + readings(31, 330, "F", ["70.0"]))
    _ = upload(readings(331, 360, "C", ["30.0"]) + readings(361, 390, "B", ["7.0"]))
    expect_adults(80, "86.00", 86)
    expect_adults(81, "86.20", 87)
    expect_adults(50, "80.00", 80)
    expect_adults(0, "70.00", 70)
    expect_adults(100, "90.00", 90)
  })
}

test "the all-adult mass comes from the exact mean, and not from the one that's shown" {
  with_server(() => {
    _ = upload(
      readings(1, 29, "M", ["80.0"])
        + readings(30, 30, "M", ["80.1"])
        + readings(31, 60, "F", ["70.0"])
    )
    expect_adults(80, "78.00", 79)
  })
}

test "a mix's mean that's a tie is shown rounded up" {
  with_server(() => {
    _ = upload(readings(1, 30, "M", ["80.1"]) + readings(31, 60, "F", ["70.0"]))
    expect_adults(25, "72.53", 73)
  })
}

test "the all-adult figures follow a withdrawal" {
  with_server(() => {
    _ = upload(readings(1, 30, "M", ["90.0"]) + readings(31, 60, "F", ["70.0"]))
    b = upload_id(readings(61, 90, "F", ["71.0"]))
    expect_adults(80, "86.10", 87)
    expect_adults(50, "80.25", 81)
    _ = withdraw(b)
    expect_adults(80, "86.00", 86)
    expect_adults(50, "80.00", 80)
  })
}

test "the all-adult mass is refused while a category with a share in the mix is" {
  with_server(() => {
    expect_adults_refused(80, "null", 60)
    _ = upload(readings(1, 30, "M", ["90.0"]))
    expect_adults(100, "90.00", 90)
    for percent in [0, 50, 80, 99] { expect_adults_refused(percent, "null", 30) }

    _ = upload(readings(31, 59, "F", ["70.0"]))
    expect_adults_refused(80, "86.00", 1)
    expect adult_mass_at(80).text_at("message")
      == "The sample is too small. It needs 1 more weighing."

    last_woman = upload_id("G1,60,F,70.0\n")
    expect_adults(80, "86.00", 86)
    _ = withdraw(last_woman)
    expect_adults_refused(80, "86.00", 1)
    expect_adults_refused(50, "80.00", 1)
  })
}
