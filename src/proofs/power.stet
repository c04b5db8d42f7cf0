// From the winners on each sheet to the counts for the senate as it was entered.
part of power

import ../voting { exact, is_decisive }
import ./counting {
  decisive_is_wins_with_less_wins_without, includes, padding_scales_a_decisive_count,
  placing_scales_the_winning_count, same_weights_same_count, total_has_no_condition, winners,
}
import ./places { no_bloc_is_left_out, placed, places_in_order }

// How many of the coalitions below `end` pass the mask and have this place.
spec fn passing(course: Course, place: Int, end: Int) -> Int {
  range_list(0, end).count(coalition => course.passes(coalition) and includes(coalition, place))
}

spec fn passing_on_sheet(course: Course, place: Int, later_members: Int) -> Int {
  opaque

  passing(course, place, (later_members + 1) << sheet_blocs)
    - passing(course, place, later_members << sheet_blocs)
}

spec fn code_of(number: Int) -> Int {
  if 0 <= number < 1 << 32 { gray_code(u32(number)) } else { 0 }
}

// The same, on the first few sheets in the walk's order.
spec fn walked(course: Course, place: Int, sheets: Int) -> Int {
  opaque

  claim if sheets == 0 { result == 0 }

  range_list(0, sheets).sum(number => passing_on_sheet(course, place, code_of(number)))
}

proof fn one_more_sheet(course: Course, number: Int, sheet: Sheet) {
  require number >= 0, course.is_sheet_for(code_of(number), sheet)
  claim every place in -1..32 {
    walked(course, place, number + 1)
      == walked(course, place, number) + wins_on(sheet, code_of(number), place)
  } by {
    marks_are_the_passing(course, code_of(number), sheet, place, 1 << sheet_blocs)
    unfold wins_on(sheet, code_of(number), place)
    unfold passing_on_sheet(course, place, code_of(number))
    unfold walked(course, place, number + 1)
    unfold walked(course, place, number)
  }
}

proof fn marks_are_the_passing(course: Course, later: Int, sheet: Sheet, place: Int, end: Int) {
  require later >= 0, course.is_sheet_for(later, sheet), 0 <= end <= 1 << sheet_blocs
  decreases end

  spec first = later << sheet_blocs
  claim marked_below(sheet, later, place, end)
    == passing(course, place, first + end) - passing(course, place, first)

  if end > 0 { marks_are_the_passing(course, later, sheet, place, end - 1) }
}

proof fn codes_are_all_the_numbers(bits: Int) {
  require 0 <= bits <= 30

  spec numbers = range_list(0, 1 << bits)
  spec codes = numbers.map(number => code_of(number))
  claim is_permutation(codes, numbers)

  prove every a in 0..1 << bits { 0 <= codes[a] < 1 << bits } by {
    no_code_is_repeated_or_out_of_range(u32(a), 0, bits)
  }

  prove every a in 0..1 << bits {
    every b in 0..a { codes[a] != codes[b] }
  } by {
    no_code_is_repeated_or_out_of_range(u32(a), u32(b), bits)
  }

  different_numbers_fill_their_range(codes)
}

proof fn different_numbers_fill_their_range(numbers: [Int]) {
  require every a in 0..numbers.size { 0 <= numbers[a] < numbers.size }
  require every a in 0..numbers.size {
    every b in 0..a { numbers[a] != numbers[b] }
  }

  decreases numbers.size
  claim is_permutation(numbers, range_list(0, numbers.size))

  if numbers.size > 0 {
    last = numbers.size - 1
    pigeonhole_in_range(numbers, number => number, 0, numbers.size)
    prove any number in numbers { number == last }
    prove every at, number in numbers {
      if number == last { is_permutation(numbers, range_list(0, numbers.size)) }
    } by {
      different_numbers_fill_their_range(numbers.without(at))
      prove range_list(0, numbers.size) == range_list(0, last) + [last]
      prove is_permutation(numbers, numbers.without(at) + [last])
    }
  }
}

proof fn sheets_add_up(course: Course, place: Int, sheets: Int) {
  require sheets >= 0
  decreases sheets
  claim range_list(0, sheets).sum(later => passing_on_sheet(course, place, later))
    == passing(course, place, sheets << sheet_blocs)

  if sheets > 0 {
    sheets_add_up(course, place, sheets - 1)
    unfold passing_on_sheet(course, place, sheets - 1)
  }
}

proof fn every_winner_is_walked_once(
  course: Course,
  weights: [Tallies],
  thresholds: Tallies,
  place: Int,
) {
  require sheet_blocs <= weights.size <= 30
  require every coalition in 0..1 << weights.size {
    course.passes(coalition) == voting.wins(weights, thresholds, coalition)
  }

  spec sheets = 1 << (weights.size - sheet_blocs)
  claim walked(course, place, sheets)
    == winners(weights, exact(thresholds), place, 1 << weights.size)

  numbers = range_list(0, sheets)
  unfold walked(course, place, sheets)
  codes_are_all_the_numbers(weights.size - sheet_blocs)
  permutation_sum(
    numbers.map(number => code_of(number)),
    numbers,
    later => passing_on_sheet(course, place, later),
  )
  sheets_add_up(course, place, sheets)
  prove sheets << sheet_blocs == 1 << weights.size
  prove walked(course, place, sheets) == passing(course, place, 1 << weights.size)
}

proof fn zeroing_changes_no_count(game: Game, bloc: Int) {
  claim count_winning(game.counted, game.thresholds) == count_winning(game.weights, game.thresholds)
  claim count_decisive(game.counted, game.thresholds, bloc)
    == count_decisive(game.weights, game.thresholds, bloc)

  prove every coalition in 0..1 << game.weights.size {
    voting.wins(game.counted, game.thresholds, coalition)
        == voting.wins(game.weights, game.thresholds, coalition)
      and is_decisive(game.counted, game.thresholds, coalition, bloc)
        == is_decisive(game.weights, game.thresholds, coalition, bloc)
  } by {
    zeroing_changes_no_outcome(game.weights, game.counted, game.thresholds, coalition)
    if bloc >= 0 {
      zeroing_changes_no_outcome(
        game.weights,
        game.counted,
        game.thresholds,
        coalition - (1 << bloc),
      )
    }
  }
}

proof fn total_gives_the_winning_count(game: Game, places: [Int?]) {
  require is_permutation(places, places_in_order(game.weights.size)),
    places.size >= game.weights.size

  spec weights = placed(game.counted, places)
  claim winners(weights, exact(game.thresholds), -1, 1 << weights.size)
    == count_winning(game.weights, game.thresholds) * (1 << (places.size - game.weights.size))

  placing_keeps_the_totals(game.counted, places)
  total_has_no_condition(weights, game.thresholds)
  placing_scales_the_winning_count(
    game.counted,
    placed(game.counted, places_in_order(game.weights.size)),
    weights,
    game.thresholds,
  )
  zeroing_changes_no_count(game, 0)
}

proof fn place_gives_its_blocs_count(game: Game, places: [Int?], place: Int, bloc: Int) {
  require is_permutation(places, places_in_order(game.weights.size)),
    places.size >= game.weights.size
  require 0 <= place < places.size, places[place] == some(bloc)

  spec weights = placed(game.counted, places)
  spec needed = exact(game.thresholds)
  claim 2 * winners(weights, needed, place, 1 << weights.size)
      - winners(weights, needed, -1, 1 << weights.size)
    == count_decisive(game.weights, game.thresholds, bloc)
      * (1 << (places.size - game.weights.size))

  padded = placed(game.counted, places_in_order(game.weights.size))
  placing_keeps_the_totals(game.counted, places)
  prove 0 <= bloc < game.weights.size by {
    permutation_has_same_items(places, places_in_order(game.weights.size))
  }

  total_has_no_condition(weights, game.thresholds)
  decisive_is_wins_with_less_wins_without(weights, game.thresholds, place)
  same_weights_same_count(weights, place, padded, bloc, game.thresholds)
  padding_scales_a_decisive_count(game.counted, padded, game.thresholds, bloc)
  zeroing_changes_no_count(game, bloc)
}

// Every bloc has a place, and the wins there give its count.
spec fn are_wins_for(game: Game, places: [Int?], all: Wins) -> Bool {
  if places.size < game.weights.size { return false }
  visits = 1 << (places.size - game.weights.size)
  all.total / visits == count_winning(game.weights, game.thresholds)
    and (every bloc in 0..game.weights.size {
      any holder in places { holder == some(bloc) }
    })
    and every place, holder in places {
      if holder is some(bloc) {
        (2 * all.at(place) - all.total) / visits
          == count_decisive(game.weights, game.thresholds, bloc)
      }
    }
}

proof fn wins_give_the_counts(game: Game, course: Course, all: Wins) {
  spec places = course.places
  spec weights = placed(game.counted, places)

  require is_permutation(places, places_in_order(game.weights.size)),
    places.size == max(game.weights.size, sheet_blocs)
  require every coalition in 0..1 << places.size {
    course.passes(coalition) == voting.wins(weights, game.thresholds, coalition)
  }

  require every place in -1..32 {
    all.at(place) == walked(course, place, 1 << (places.size - sheet_blocs))
  }

  claim are_wins_for(game, places, all)

  visits = 1 << (places.size - game.weights.size)
  no_bloc_is_left_out(places, game.weights.size)
  every_winner_is_walked_once(course, weights, game.thresholds, -1)
  total_gives_the_winning_count(game, places)
  division_is_exact(all.total, count_winning(game.weights, game.thresholds), visits)
  prove every place, holder in places {
    if holder is some(bloc) {
      (2 * all.at(place) - all.total) / visits
        == count_decisive(game.weights, game.thresholds, bloc)
    }
  } by {
    if holder is some(its) {
      every_winner_is_walked_once(course, weights, game.thresholds, place)
      place_gives_its_blocs_count(game, places, place, its)
      division_is_exact(
        2 * all.at(place) - all.total,
        count_decisive(game.weights, game.thresholds, its),
        visits,
      )
    }
  }
}

proof fn division_is_exact(product: Int, count: Int, visits: Int) {
  require visits > 0, product == count * visits
  claim product / visits == count
}
