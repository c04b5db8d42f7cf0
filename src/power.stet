// Measures each bloc's power under one rule.
//
// A bloc is decisive in a coalition that wins with it and loses without it. No weight is negative,
// so each winning coalition without the bloc still wins when the bloc joins, and those are the
// winning coalitions with it that it isn't decisive in. So the number that it is decisive in is the
// wins with it less the wins without it, and a coalition needs testing only once.
part proofs/power

import parallel
import ./coalitions { Bloc, gray_code, no_code_is_repeated_or_out_of_range }
import ./game { Game, zeroing_changes_no_outcome }
import ./proofs/counting { never_decisive_means_powerless }
import ./proofs/places { placing_keeps_the_totals }
import ./tallies { Tallies }
import ./voting {
  changes_no_outcome, count_decisive, count_winning, identical_blocs_have_identical_counts,
}
import ./walk { Course, Sheet, Stretch, sheet_blocs }
import ./wins { Counter, Wins, marked_below, max_sheets, wins_on }

pub data Power {
  winning: Size,
  // For each bloc, the number of coalitions that it's decisive in.
  decisive: List<Size>,
}

pub spec fn Power.is_exact(self, weights: [Tallies], thresholds: Tallies) -> Bool {
  @winning == count_winning(weights, thresholds)
    and @decisive.size == weights.size
    and every bloc, count in @decisive { count == count_decisive(weights, thresholds, bloc) }
}

pub fn measure(game: Game) -> Power {
  // The counts are those that trying every coalition by plain sums would give.
  claim result.is_exact(game.weights, game.thresholds)

  // Blocs with identical weights get identical counts.
  claim every a in 0..game.weights.size {
    every b in 0..a {
      if game.weights[a] == game.weights[b] { result.decisive[a] == result.decisive[b] }
    }
  } by {
    identical_blocs_have_identical_counts(game.weights, game.thresholds, a, b)
  }

  // A bloc's count is 0 exactly if it changes no outcome.
  claim every bloc, count in result.decisive {
    (count == 0) == changes_no_outcome(game.weights, game.thresholds, bloc)
  } by {
    never_decisive_means_powerless(game.weights, game.thresholds, bloc)
  }

  course = Course(game)
  proof placing_keeps_the_totals(game.counted, course.places)
  all = count_all_wins(course)
  proof wins_give_the_counts(game, course, all)
  Power.from_wins(game, course.places, all)
}

fn Power.from_wins(game: Game, places: [Bloc?], all: Wins) -> Power {
  proved require are_wins_for(game, places, all)
  claim result.is_exact(game.weights, game.thresholds)

  // Each place that has no bloc makes the walk visit every coalition twice as often.
  visits = 1 << (places.size - game.bloc_count())
  var decisive = List<Size>.filled(game.bloc_count(), 0)
  for place, holder in places {
    invariant every done in 0..place {
      if places[done] is some(its) {
        its < decisive.size and decisive[its] == count_decisive(game.weights, game.thresholds, its)
      }
    }

    bloc = holder else continue
    wins_with = all.with_place[place]
    wins_without = all.total - wins_with
    decisive[bloc] = Int(wins_with - wins_without) / visits
  }

  Power { winning: Int(all.total) / visits, decisive }
}

fn count_all_wins(course: Course) -> Wins {
  proved require course.places.size >= sheet_blocs
  claim every place in -1..32 {
    result.at(place) == walked(course, place, 1 << (course.places.size - sheet_blocs))
  }

  stretches = course.split(max_sheets)
  var all = Wins {}
  for done, part in parallel.map(stretches, stretch => count_wins(course, stretch)) {
    invariant every place in -1..32 {
      all.at(place) == walked(course, place, if done == 0 { 0 } else { stretches[done - 1].end })
    }

    all.add(part)
  }

  all
}

fn count_wins(course: Course, stretch: Stretch) -> Wins {
  claim every place in -1..32 {
    result.at(place) == walked(course, place, stretch.end) - walked(course, place, stretch.first)
  }

  spec var number: Int = stretch.first
  var counter = Counter()
  course.each_sheet(stretch, (members, sheet) => {
    invariant every place in -1..32 {
      counter.at(place) == walked(course, place, number) - walked(course, place, stretch.first)
    }

    proof one_more_sheet(course, number, sheet)
    counter.add(members, sheet)
    spec number += 1
  })

  counter.finish()
}
