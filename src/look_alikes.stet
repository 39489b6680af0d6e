// Finds a scale whose name has lost or gained zeros in front, so that its weighings would be
// counted again as another scale's.
import ./scale_log { Line }
import ./state { State }

// `name` has no counted weighing. `other` has one, or is on an earlier line of the same log.
pub data LookAlikes { name: Text, other: Text }

pub fn find(state: State, lines: [Line]) -> LookAlikes? {
  var seen = Set<Text>(), new_names = Map<Text, Text>()  // The new ones are by their bare digits.
  for line in lines {
    :reading(reading) = line.content else continue
    name = reading.scale
    digits = scale_log.bare_digits(name) else continue
    if not seen.add(name) or state.weighings.count_under(name) > 0 { continue }

    counted = state.weighings.all_with_key(it => it.digits, digits).limit(1).keys()
    if counted is [(other, _)] { return LookAlikes { name, other } }

    if new_names.get(digits) is some(other) { return LookAlikes { name, other } }
    new_names[digits] = name
  }

  none
}
