// Measures each bloc's power under one rule.
//
// A bloc is decisive in a coalition that wins with it and loses without it. No weight is negative,
// so each winning coalition without the bloc still wins when the bloc joins, and those are the
// winning coalitions with it that it isn't decisive in. So the number that it is decisive in is the
// wins with it less the wins without it, and a coalition needs testing only once.
import parallel
import ./game { Game }
import ./walk { Course, Stretch }
import ./wins { Counter, Wins, max_sheets }

pub data Power {
  winning: Size,
  // For each bloc, the number of coalitions that it's decisive in.
  decisive: List<Size>,
}

pub fn measure(game: Game) -> Power {
  course = Course(game)
  var all = Wins {}
  for part in parallel.map(course.split(max_sheets), stretch => count_wins(course, stretch)) {
    all.add(part)
  }

  // Each place that has no bloc makes the walk visit every coalition twice as often.
  visits = 1 << (course.places.size - game.bloc_count())
  var decisive = List<Size>.filled(game.bloc_count(), 0)
  for place, holder in course.places {
    bloc = holder else continue
    wins_with = all.with_place[place]
    wins_without = all.total - wins_with
    decisive[bloc] = Int(wins_with - wins_without) / visits
  }

  Power { winning: Int(all.total) / visits, decisive }
}

fn count_wins(course: Course, stretch: Stretch) -> Wins {
  var counter = Counter()
  course.each_sheet(stretch, (members, sheet) => counter.add(members, sheet))
  counter.finish()
}
