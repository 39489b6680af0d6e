// The routes that report each category's figures, and those for all adults.
import csv
import error
import json { Json }
import url
import server/http { Anyone, Request }
import server/sheets
import server/verbs { Verbs }
import ./adult_mass { Mix, Percent }
import ./category { Category }
import ./sample { MeanKg, Sample }
import ./standard_mass { Verdict }
import ./state { database, State }

pub fn add_routes(edit router: http.Router<Text>) {
  router.read("GET /categories", list)
  router.read("GET /categories.csv", download)
  router.read("GET /categories/:name/standard-mass", show_standard_mass)
  router.read("GET /adult-mass", show_adult_mass)
}

// A parameter that was ignored would get a figure that its caller didn't ask for.
fn refuse_unknown_parameters(request: Request, known: [Str] = []) {
  query = request.target().cut('?').1 else return
  for parameter in url.parse_query(query) {
    if not known.has(parameter.name) {
      fail error.with_field(error.bad_request("isn't a parameter of this route"), parameter.name)
    }
  }
}

pub data CategoryFigures {
  category: Category,
  count: Int,
  mean_kg: MeanKg?,
  required: Int,
  verdict: Verdict,
}

spec fn CategoryFigures.describe(self, category: Category, sample: Sample) -> Bool {
  @category == category
    and @count == sample.count
    and sample.has_mean(@mean_kg)
    and @required == standard_mass.required_size(sample)
    and @verdict == standard_mass.verdict(sample)
}

// Every route shows these figures, and works out none of its own.
fn figures_of(category: Category, sample: Sample) -> CategoryFigures {
  claim result.describe(category, sample)

  // A reader never sees figures that contradict each other: a mass beside an unfinished sample, a
  // finished sample with no mass, or a mass that's below the mean or over a kilogram above it.
  claim (result.verdict is :published(_)) == (result.count >= result.required)
  claim if result.verdict is :refused(more) { more == result.required - result.count }
  claim if result.verdict is :published(kg) {
    result.mean_kg is some(mean) and 100 * (kg - 1) <= mean.units <= 100 * kg
  }

  CategoryFigures {
    category,
    count: sample.count,
    mean_kg: sample.mean_kg(),
    required: standard_mass.required_size(sample),
    verdict: standard_mass.verdict(sample),
  }
}

pub fn all_figures(state: State) -> List<CategoryFigures> {
  claim result.size == Category.all.size
  claim every at, category in Category.all { result[at].describe(category, state.sample(category)) }

  Category.all.map(category => figures_of(category, state.sample(category)))
}

// A category's figures as the list and the sheet write them, with the verdict in two columns.
// Nothing reads a verdict back from these.
data Row {
  category: Category,
  count: Int,
  mean_kg: MeanKg?,
  required: Int,
  still_needed: Int,
  standard_mass_kg: Int?,  // none while it's refused
}

Row is Json { writes_null = true }
Row is csv.Csv

spec fn Row.describe(self, category: Category, sample: Sample) -> Bool {
  @category == category
    and @count == sample.count
    and sample.has_mean(@mean_kg)
    and @required == standard_mass.required_size(sample)
    and match standard_mass.verdict(sample) {
      :published(kg) => @standard_mass_kg == kg and @still_needed == 0
      :refused(more) => @standard_mass_kg is none and @still_needed == more
    }
}

fn all_rows(state: State) -> List<Row> {
  claim result.size == Category.all.size
  claim every at, category in Category.all { result[at].describe(category, state.sample(category)) }

  all_figures(state).map(figures => row_of(figures))
}

fn row_of(figures: CategoryFigures) -> Row {
  CategoryFigures { category, count, mean_kg, required, verdict } = figures
  Row {
    category,
    count,
    mean_kg,
    required,
    still_needed: if verdict is :refused(more) { more } else { 0 },
    standard_mass_kg: if verdict is :published(kg) { some(kg) } else { none },
  }
}

data Categories is Json { categories: List<Row> }

fn list(_: Anyone, request: Request) -> Categories {
  refuse_unknown_parameters(request)
  Categories { categories: database.read(request, state => all_rows(state)) }
}

fn download(_: Anyone, request: Request) -> http.Response {
  refuse_unknown_parameters(request)
  var sheet = csv.Writer.for_people(',')
  sheet.write_header<Row>()
  for row in database.read(request, state => all_rows(state)) {
    sheet.write_record(row) catch e { panic("figures always fit a sheet: {e}") }
  }

  sheets.download("standard-masses.csv", sheet)
}

// Answers with a category's or a mix's verdict, in the body that `published` or `refused` builds.
// A refusal has a status of its own, so that a program which loads the mass can't overlook it.
inline fn verdict_reply<Mass: Json, Refusal: Json>(
  verdict: Verdict,
  published: fn(Int) -> Mass,
  refused: fn(Str, Str, Int) -> Refusal,
) -> http.Response {
  match verdict {
    :published(kg) => http.json_of(200, published(kg))
    :refused(still_needed) => {
      missing = still_needed.with_noun("more weighing", "more weighings")
      message = "The sample is too small. It needs {missing}."
      http.json(409, json.encode(refused("sample_too_small", message, still_needed)))
    }
  }
}

data CategoryMass is Json { category: Category, standard_mass_kg: Int }
data CategoryRefusal is Json { error: Text, message: Text, still_needed: Int }

fn show_standard_mass(_: Anyone, request: Request, name: Str) -> http.Response {
  claim before mass_reply(_, category) { category.name == name }

  refuse_unknown_parameters(request)
  category = error.found(Category.from_name(name))
  database.read(request, state => mass_reply(state, category))
}

fn mass_reply(state: State, category: Category) -> http.Response {
  spec verdict = standard_mass.verdict(state.sample(category))
  claim result.status == if verdict is :published(_) { 200 } else { 409 }

  // The body that's written has that verdict's mass, or its number of weighings still needed.
  claim match verdict {
    :published(kg) => last http.json_of<CategoryMass>(_, body) returned _
      and body.category == category
      and body.standard_mass_kg == kg
    :refused(more) =>
      last json.encode<CategoryRefusal>(body) returned _ and body.still_needed == more
  }

  verdict_reply(
    figures_of(category, state.sample(category)).verdict,
    kg => CategoryMass { category, standard_mass_kg: kg },
    (code, message, still_needed) => CategoryRefusal { error: code, message, still_needed },
  )
}

pub data AdultFigures { male_percent: Percent, mean_kg: MeanKg?, verdict: Verdict }

// The route and the dashboard both show these figures, and work out none of their own.
pub fn adult_figures(state: State, male_percent: Percent) -> AdultFigures {
  claim result.male_percent == male_percent
  claim result.mean_kg == mix_in(state, male_percent).mean_kg()
  claim result.verdict == mix_in(state, male_percent).verdict()

  mix = Mix { male_percent, men: state.sample(:adult_male), women: state.sample(:adult_female) }
  AdultFigures { male_percent, mean_kg: mix.mean_kg(), verdict: mix.verdict() }
}

spec fn mix_in(state: State, male_percent: Percent) -> Mix {
  Mix { male_percent, men: state.sample(:adult_male), women: state.sample(:adult_female) }
}

data MixQuery { male_percent: Percent = 80 }
MixQuery is http.Query { null_is_none = false }

data AdultMass is Json { male_percent: Percent, mean_kg: MeanKg?, standard_mass_kg: Int }

data AdultRefusal {
  error: Text,
  message: Text,
  male_percent: Percent,
  mean_kg: MeanKg?,
  still_needed: Int,
}

AdultRefusal is Json { writes_null = true }

fn show_adult_mass(_: Anyone, request: Request, query: MixQuery) -> http.Response {
  claim before adult_figures(_, male_percent) { male_percent == query.male_percent }

  refuse_unknown_parameters(request, known: ["male_percent"])
  database.read(request, state => adult_reply(adult_figures(state, query.male_percent)))
}

fn adult_reply(figures: AdultFigures) -> http.Response {
  claim result.status == if figures.verdict is :published(_) { 200 } else { 409 }
  claim match figures.verdict {
    :published(kg) => last http.json_of<AdultMass>(_, body) returned _
      and body.male_percent == figures.male_percent
      and body.mean_kg == figures.mean_kg
      and body.standard_mass_kg == kg
    :refused(more) => last json.encode<AdultRefusal>(body) returned _
      and body.male_percent == figures.male_percent
      and body.mean_kg == figures.mean_kg
      and body.still_needed == more
  }

  AdultFigures { male_percent, mean_kg, verdict } = figures
  verdict_reply(
    verdict,
    kg => AdultMass { male_percent, mean_kg, standard_mass_kg: kg },
    (code, message, still_needed) => AdultRefusal {
      error: code,
      message,
      male_percent,
      mean_kg,
      still_needed,
    },
  )
}
