// What's true of a tree while it's grown and loaded.
part of route_tree

// Each place that has had its turn is in `order` once, after the place that its step is from.
spec fn RouteTree.is_in_order(self) -> Bool {
  @steps.size == @minutes.size
    and @turns.size == @minutes.size
    and @order.size <= no_turn
    and (every turn, place in @order { place < @turns.size and @turns[place] == turn })
    and every place, turn in @turns {
      turn == no_turn or (turn < @order.size and @order[turn] == place)
    }
}

// Every place's steps lead back to the first.
pub spec fn RouteTree.is_rooted(self) -> Bool {
  @is_in_order() and @order.size >= 1 and every place, step in @steps {
    if 0 < @turns[place] < no_turn {
      step.from < @turns.size and @turns[step.from] < @turns[place]
    }
  }
}

// The origin comes first, and every other time is that of an earlier place and one more arc.
spec fn RouteTree.follows_arcs(self, graph: Graph, arc_minutes: [F64], origin: Int) -> Bool {
  require @is_in_order()

  @minutes.size == graph.place_count()
    and arc_minutes.size == graph.arc_count()
    and 0 <= origin < @minutes.size
    and @minutes[origin] == 0.0
    and (@order.is_empty() or @order[0] == origin)
    and (every minutes in @minutes {
      minutes == F64.infinity() or 0.0 <= minutes <= max_route_minutes
    })
    and every place, step in @steps {
      if place != origin and @minutes[place] != F64.infinity() {
        step.arc < graph.arc_count()
          and graph.tails[step.arc] == step.from
          and graph.heads[step.arc] == place
          and @turns[step.from] < @turns[place]
          and @minutes[place] == @minutes[step.from] + arc_minutes[step.arc]
      }
    }
}

// The places that have had a turn were reached by `now`, and any other that has a time is queued.
spec fn RouteTree.awaits(self, queue: [Arrival], now: F64) -> Bool {
  require @is_in_order()

  (every arrival in queue {
    arrival.place < @minutes.size
      and now <= arrival.minutes
      and @minutes[arrival.place] <= arrival.minutes <= max_route_minutes
  })
    and 0.0 <= now <= max_route_minutes
    and (every place, turn in @turns { turn == no_turn or @minutes[place] <= now })
    and every place, turn in @turns {
      if turn == no_turn and @minutes[place] != F64.infinity() {
        any arrival in queue {
          arrival.place == place and arrival.minutes == @minutes[place]
        }
      }
    }
}

proof fn RouteTree.steps_make_a_route(
  self,
  graph: Graph,
  arc_minutes: [F64],
  origin: Int,
  place: Int,
) {
  require @is_grown(graph, arc_minutes, origin), 0 <= place < @turns.size, @turns[place] != no_turn
  decreases @turns[place]
  claim @route_to(place).leads(graph, origin, place)
  claim @route_to(place).minutes(arc_minutes) == @minutes[place]

  if place != origin {
    step = @steps[place]
    @steps_make_a_route(graph, arc_minutes, origin, step.from)
    route.one_more_arc(graph, arc_minutes, origin, @route_to(step.from), step.arc)
  }
}

// What the trips that are waiting at each place would put on an arc.
spec fn RouteTree.still_to_load(self, passing: [i32], arc: Int) -> Int {
  range_list(0, passing.size).sum(place => @trips_on(arc, place, passing.get(place) else 0))
}

proof fn RouteTree.nothing_to_load(self, passing: [i32], arc: Int) {
  require every place, trips in passing { trips == 0 or @turns.get(place) == 0 }
  claim @still_to_load(passing, arc) == 0
}

proof fn RouteTree.one_place_changes(self, before: [i32], after: [i32], place: Int) {
  require before.size == after.size, 0 <= place < before.size
  require every other, trips in before { other == place or after[other] == trips }
  claim every arc: Int {
    @still_to_load(after, arc)
      == @still_to_load(before, arc) + @trips_on(arc, place, after[place] - before[place])
  } by {
    sum_differs_at(
      range_list(0, before.size),
      place,
      at => @trips_on(arc, at, before.get(at) else 0),
      at => @trips_on(arc, at, after.get(at) else 0),
    )
  }
}

proof fn RouteTree.one_step_back(self, place: Int, trips: Int) {
  require @is_rooted(), 0 <= place < @turns.size, 0 < @turns[place] < no_turn
  claim every arc: Int {
    @trips_on(arc, @steps[place].from, trips) + @trips_on(arc, place, -trips)
      == if arc == @steps[place].arc { -trips } else { 0 }
  }
}
