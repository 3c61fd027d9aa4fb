// Why the quickest routes along the lanes are the quickest along the roads.

part of town

spec fn are_lanes_of(lanes: Lanes, places: [Place], roads: [Road]) -> Bool {
  lanes.minutes.size == lanes.ends.size
    and (every i, (from, to) in lanes.ends {
      0 <= from < places.size and 0 <= to < places.size and any road in roads {
        road.leads(places[from], places[to]) and lanes.minutes[i] == road.minutes
      }
    })
    and every road in roads {
      every from in 0..places.size {
        every to in 0..places.size {
          if road.leads(places[from], places[to]) {
            any i in 0..lanes.ends.size {
              lanes.ends[i].0 == from and lanes.ends[i].1 == to and lanes.minutes[i] == road.minutes
            }
          }
        }
      }
    }
}

spec fn is_quickest_by_lanes(lanes: Lanes, origin: Int, times: [u32]) -> Bool {
  lanes.minutes.size == lanes.ends.size
    and (every i, (from, to) in lanes.ends {
      0 <= from < times.size
        and 0 <= to < times.size
        and times[to] <= times[from] + lanes.minutes[i]
    })
    and every place in 0..times.size {
      place == origin or any i, (from, to) in lanes.ends {
        to == place and times[to] == times[from] + lanes.minutes[i]
      }
    }
}

proof fn lanes_are_enough(places: [Place], roads: [Road], lanes: Lanes, origin: Int, times: [u32]) {
  require times.size == places.size, are_lanes_of(lanes, places, roads)
  require is_quickest_by_lanes(lanes, origin, times)
  claim is_quickest(places, roads, origin, times)
}
