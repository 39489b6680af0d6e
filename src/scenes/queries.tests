// The query parameters that the figures' routes take and refuse.
import server/scenarios { anonymous }
import ../main { with_server }
import ./helpers { adult_mass_at, readings, upload }

with scenarios

// Returns the refusal's message.
fn query_refusal(target: Str) -> Text {
  refusal = anonymous().get(target)
  expect refusal.status() == 400
  refusal.text_at("message")
}

test "a male_percent that isn't a whole number from 0 to 100 is refused" {
  with_server(() => {
    _ = upload(readings(1, 30, "M", ["88.1"]) + readings(31, 60, "F", ["70.1"]))
    for value in [
      "101", "-1", "80.5", "half", "", "%20", "80%25", "0x50", "NaN", "18446744073709551696",
    ] {
      expect anonymous().get("/adult-mass?male_percent={value}").status() == 400
    }

    expect anonymous().get("/adult-mass?male_percent").status() == 400
  })
}

test "a figure isn't given for a query that it doesn't answer" {
  with_server(() => {
    _ = upload(readings(1, 30, "M", ["88.1"]) + readings(31, 60, "F", ["70.1"]))
    for (target, name) in [
      ("/adult-mass?male-percent=50", "male-percent"),
      ("/adult-mass?female_percent=50", "female_percent"),
      ("/adult-mass?male_percent=50&season=summer", "season"),
      ("/categories/adult_male/standard-mass?season=summer", "season"),
      ("/categories?route_type=charter", "route_type"),
      ("/categories.csv?male_percent=50", "male_percent"),
    ] {
      expect query_refusal(target) == "{name}: isn't a parameter of this route"
    }

    expect adult_mass_at(50).int_at("standard_mass_kg") == 80
    expect anonymous().get("/adult-mass").int_at("standard_mass_kg") == 85
    expect anonymous().get("/?season=summer").body == anonymous().get("/").body
    expect anonymous().get("/uploads?season=summer").int_at("uploads.size") == 1
  })
}

// A parameter's name is made of two pieces, which are often just male_percent.
type Piece = Int where 0 <= it <= 5
data Parameter { start: Piece, end: Piece, has_value: Bool }

fn Parameter.name(self) -> Text {
  ["male_", "male%5F", "Male_", "male-", "+male_", "%C3%A5;"][@start]
    + ["percent", "perc%65nt", "percent%20", "percent[]", "percents", ""][@end]
}

fn Parameter.text(self) -> Text {
  if @has_value { "{@name()}=50" } else { @name() }
}

test "whatever the query, a figure is given only if all of it was understood" (
  queries: [(Parameter, Parameter?); 8],
) {
  with_server(() => {
    _ = upload(readings(1, 30, "M", ["88.1"]) + readings(31, 60, "F", ["70.1"]))
    for (first, second) in queries {
      query = "{first.text()}&{second.map(it => it.text()) else ""}"
      name = first.name().replace("+", " ").percent_decode() else panic("its escapes are valid")
      for path in ["/categories", "/categories.csv", "/categories/adult_male/standard-mass"] {
        expect query_refusal("{path}?{query}").bytes.starts_with(name)
      }

      reply = anonymous().get("/adult-mass?{query}")
      if name == "male_percent".bytes and first.has_value and second is none {
        expect reply.body == adult_mass_at(50).body
      } else {
        expect reply.status() == 400
      }
    }
  })
}

test "a query is checked before a category's name is" {
  with_server(() => {
    expect query_refusal("/categories/pilot/standard-mass?season=summer")
      == "season: isn't a parameter of this route"
  })
}

test "male_percent may have zeros in front, but can't be given twice" {
  with_server(() => {
    reply = anonymous().get("/adult-mass?male_percent=050")
    expect reply.status() == 409
    expect reply.int_at("male_percent") == 50 and reply.int_at("still_needed") == 60
    expect anonymous().get("/adult-mass?male_percent=50&male_percent=50").status() == 400
  })
}
