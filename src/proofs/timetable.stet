// What's true of a shared search while it runs.
part of timetable

spec fn Search.fits(self, graph: Graph) -> Bool {
  @minutes.size == graph.place_count() and @visits.size == graph.place_count()
}

spec fn Search.is_outdated(self, turn: Int) -> Bool {
  turn >= 0 and has_bit(@outdated.get(turn / 64) else 0, turn % 64)
}

spec fn Search.awaits(self, place: Int) -> Bool {
  visit = @visits.get(place) else return false
  if visit.turn == no_turn { visit.nearest != F64.infinity() } else { @is_outdated(visit.turn) }
}

// Every place that awaits a visit can be found, in the queue or by its bit.
spec fn Search.tracks_places(self) -> Bool {
  @order.size <= no_turn
    and @first_word <= @order.size / 64
    and (every at, word in @outdated { at >= @first_word or word == 0 })
    and (every at, word in @outdated {
      every bit in 0..64 { 64 * at + bit < @order.size or not has_bit(word, bit) }
    })
    and (every place in @order {
      place < @visits.size and @visits[place].nearest != F64.infinity()
    })
    and (every entry in @queue.items() {
      Place.wrap(entry) < @visits.size and @visits[Place.wrap(entry)].nearest != F64.infinity()
    })
    and (every visit in @visits {
      visit.nearest == F64.infinity() or 0.0 <= visit.nearest <= max_route_minutes
    })
    and every place, visit in @visits {
      if visit.turn != no_turn {
        visit.turn < @order.size and @order[visit.turn] == place
      } else {
        visit.nearest == F64.infinity()
          or any entry in @queue.items() { Place.wrap(entry) == place }
      }
    }
}

// The arc improves no lane.
spec fn is_tight(minutes: [[F64; lanes]], graph: Graph, arc_minutes: [F64], arc: Int) -> Bool {
  require minutes.size == graph.place_count(), 0 <= arc < graph.arc_count(), arc < arc_minutes.size

  every lane in 0..lanes {
    minutes[graph.heads[arc]][lane] <= minutes[graph.tails[arc]][lane] + arc_minutes[arc]
  }
}

spec fn Search.is_done(self, graph: Graph, arc_minutes: [F64]) -> Bool {
  require @fits(graph), are_arc_times(graph, arc_minutes)

  every arc in 0..graph.arc_count() { is_tight(@minutes, graph, arc_minutes, arc) }
}

// Each lane's origin has no minutes, and every time that's finite is that of a route from there.
spec fn has_real_times(
  minutes: [[F64; lanes]],
  graph: Graph,
  arc_minutes: [F64],
  origins: [Place],
) -> Bool {
  origins.size <= lanes
    and (every lane, origin in origins { origin < minutes.size and minutes[origin][lane] == 0.0 })
    and every place, row in minutes {
      every lane in 0..lanes {
        row[lane] == F64.infinity()
          or (lane < origins.size
            and 0.0 <= row[lane] <= max_route_minutes
            and takes(graph, arc_minutes, origins[lane], place, row[lane]))
      }
    }
}

proof fn keeps_real_times(
  before: [[F64; lanes]],
  after: [[F64; lanes]],
  graph: Graph,
  arc_minutes: [F64],
  origins: [Place],
  arc: Int,
) {
  require are_arc_times(graph, arc_minutes), 0 <= arc < graph.arc_count()
  require before.size == graph.place_count(),
    after.size == before.size,
    has_real_times(before, graph, arc_minutes, origins)
  require every place, row in after {
    every lane in 0..lanes {
      identical(row[lane], before[place][lane])
        or (place == graph.heads[arc]
          and row[lane] < before[place][lane]
          and identical(row[lane], before[graph.tails[arc]][lane] + arc_minutes[arc]))
    }
  }

  claim has_real_times(after, graph, arc_minutes, origins)

  prove every lane, origin in origins {
    if before[graph.tails[arc]][lane] != F64.infinity() {
      takes(
        graph,
        arc_minutes,
        origin,
        graph.heads[arc],
        before[graph.tails[arc]][lane] + arc_minutes[arc],
      )
    }
  } by {
    route.takes_one_more(graph, arc_minutes, origin, before[graph.tails[arc]][lane], arc)
  }
}
