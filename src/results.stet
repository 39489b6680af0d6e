// The routes that report each category's figures.
import json { Json }
import server/http { Anyone, Request }
import server/verbs { Verbs }
import ./category { Category }
import ./sample { MeanKg, Sample }
import ./state { database, State }

pub fn add_routes(edit router: http.Router<()>) { router.read("GET /categories", list) }

pub data Figures { category: Category, count: Int, mean_kg: MeanKg? }
pub Figures is Json { writes_null = true }

fn figures_of(category: Category, sample: Sample) -> Figures {
  Figures { category, count: sample.count, mean_kg: sample.mean_kg() }
}

pub fn all_figures(state: State) -> List<Figures> {
  Category.all.map(category => figures_of(category, state.sample(category)))
}

data Categories is Json { categories: List<Figures> }

fn list(_: Anyone, request: Request) -> Categories {
  Categories { categories: database.read(request, state => all_figures(state)) }
}
