// The routes that report each category's figures.
import csv
import error
import json { Json }
import server/http { Anyone, Request }
import server/sheets
import server/verbs { Verbs }
import ./category { Category }
import ./sample { MeanKg, Sample }
import ./standard_mass
import ./state { database, State }

pub fn add_routes(edit router: http.Router<Text>) {
  router.read("GET /categories", list)
  router.read("GET /categories.csv", download)
  router.read("GET /categories/:name/standard-mass", show_standard_mass)
}

pub data Figures {
  category: Category,
  count: Int,
  mean_kg: MeanKg?,
  required: Int,
  still_needed: Int,
  standard_mass_kg: Int?,  // none while it's refused
}

pub Figures is Json { writes_null = true }
Figures is csv.Csv

spec fn Figures.describe(self, category: Category, sample: Sample) -> Bool {
  @category == category
    and @count == sample.count
    and sample.has_mean(@mean_kg)
    and @required == standard_mass.required_size(sample)
    and match standard_mass.verdict(sample) {
      :published(kg) => @standard_mass_kg == kg and @still_needed == 0
      :refused(more) => @standard_mass_kg is none and @still_needed == more
    }
}

// Every route shows these figures, and works out none of its own.
fn figures_of(category: Category, sample: Sample) -> Figures {
  claim result.describe(category, sample)

  // A reader never sees figures that contradict each other: a mass beside an unfinished sample, a
  // finished sample with no mass, or a mass that's below the mean or over a kilogram above it.
  claim result.still_needed == max(result.required - result.count, 0)
  claim (result.standard_mass_kg is not none) == (result.count >= result.required)
  claim if result.standard_mass_kg is some(kg) {
    result.mean_kg is some(mean) and 100 * (kg - 1) <= mean.units <= 100 * kg
  }

  verdict = standard_mass.verdict(sample)
  Figures {
    category,
    count: sample.count,
    mean_kg: sample.mean_kg(),
    required: standard_mass.required_size(sample),
    still_needed: if verdict is :refused(more) { more } else { 0 },
    standard_mass_kg: if verdict is :published(kg) { some(kg) } else { none },
  }
}

pub fn all_figures(state: State) -> List<Figures> {
  claim result.size == Category.all.size
  claim every at, category in Category.all { result[at].describe(category, state.sample(category)) }

  Category.all.map(category => figures_of(category, state.sample(category)))
}

data Categories is Json { categories: List<Figures> }

fn list(_: Anyone, request: Request) -> Categories {
  Categories { categories: database.read(request, state => all_figures(state)) }
}

fn download(_: Anyone, request: Request) -> http.Response {
  var sheet = csv.Writer.for_people(',')
  sheet.write_header<Figures>()
  for figures in database.read(request, state => all_figures(state)) {
    sheet.write_record(figures) catch e { panic("figures always fit a sheet: {e}") }
  }

  sheets.download("standard-masses.csv", sheet)
}

data Published is Json { category: Category, standard_mass_kg: Int }
data Refusal is Json { error: Text, message: Text, still_needed: Int }

fn show_standard_mass(_: Anyone, request: Request, name: Str) -> http.Response {
  claim before mass_reply(_, category) { category.name == name }

  category = error.found(Category.from_name(name))
  database.read(request, state => mass_reply(state, category))
}

// A refusal has a status of its own, so that a program which loads the mass can't overlook it.
fn mass_reply(state: State, category: Category) -> http.Response {
  spec verdict = standard_mass.verdict(state.sample(category))
  claim result.status == if verdict is :published(_) { 200 } else { 409 }

  // The body that's written has that verdict's mass, or its number of weighings still needed.
  claim match verdict {
    :published(kg) => last http.json_of<Published>(_, body) returned _
      and body.category == category
      and body.standard_mass_kg == kg
    :refused(more) => last json.encode<Refusal>(body) returned _ and body.still_needed == more
  }

  Figures { still_needed, standard_mass_kg, .. } = figures_of(category, state.sample(category))
  if standard_mass_kg is some(kg) {
    return http.json_of(200, Published { category, standard_mass_kg: kg })
  }

  missing = still_needed.with_noun("more weighing", "more weighings")
  message = "The sample is too small. It needs {missing}."
  http.json(409, json.encode(Refusal { error: "sample_too_small", message, still_needed }))
}
