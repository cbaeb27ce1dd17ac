// Plans a trip from legs that were booked in no particular order.

import chains { Chains }

fn print_route(trip: Chains<Text>, city: Str) {
  route = trip.chain(city)
  ending = if route.is_loop { ", and back" } else { "" }
  Console.print("{route.keys.join(" > ")}{ending}")
}

fn main() {
  var trip = Chains<Text>.new(loops: :track)
  legs = [("Prague", "Vienna"), ("Oslo", "Berlin"), ("Vienna", "Rome"), ("Berlin", "Prague")]
  for (from, to) in legs { trip.link(from, to) }
  print_route(trip, "Prague")

  if trip.jump("Berlin", 2) is some(city) { Console.print("Two legs after Berlin: {city}") }
  if trip.distance("Oslo", "Rome") is some(count) { Console.print("Oslo to Rome: {count} legs") }

  trip.link("Berlin", "Paris") catch problem { Console.print("Refused: {problem}") }

  trip.reverse_run("Prague", "Vienna")
  trip.splice_after("Oslo", first: "Malmo", last: "Malmo")
  print_route(trip, "Prague")

  // Once the last city leads home, the trip is a loop. A cut opens it somewhere else.
  trip.link("Rome", "Oslo")
  print_route(trip, "Oslo")
  trip.cut_before("Vienna")
  print_route(trip, "Oslo")
}
