// Values that the tests of several modules build.
import ./category { Tenths }
import ./sample { Sample }
import ./state { Source, Tally, Upload }

pub const header = "scale,reading,category,mass_kg\n"

// A sample in which each of these masses was weighed `times` times.
pub fn sample_of(masses: [Tenths], times: Int = 1) -> Sample {
  var weighed = Sample.empty()
  for _ in 0..times {
    for mass in masses { weighed = weighed.adding(mass) }
  }

  weighed
}

// A standing upload, for a test that only cares about its tally.
pub fn upload_of(tally: Tally) -> Upload {
  source = Source {
    lead: "ann",
    at: Moment.epoch(),
    station: "OSL",
    season: :winter,
    route_type: :domestic,
  }

  Upload { source, file_name: "g1.csv", tally }
}
