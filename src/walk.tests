import ./fixtures { game_of }
import ./model { Scale, Vote, random_vote }

fn course_of(vote: Vote) -> Course { Course(game_of(vote)) }

// The coalition that has the blocs in these places.
fn Course.coalition(self, places: Int) -> Int {
  var members = 0
  for place, holder in @places {
    if holder is some(bloc) { members |= ((places >> place) & 1) << bloc }
  }

  members
}

// 61 has no factor in common with the number of lanes, steps or laps, so this tries each of them.
fn expect_the_models_outcomes(vote: Vote, course: Course, stretch: Stretch) {
  course.each_sheet(stretch, (later_members, sheet) => {
    for k in 0..1 << sheet_blocs by 61 {
      members = course.coalition((Int(later_members) << sheet_blocs) + k)
      expect ((sheet[k / 8] >> (k % 8)) & 1 == 1) == vote.wins(members)
    }
  })
}

test "every bloc has one place, and every sheet is visited once" {
  bloc_count = each(0, 1, 15, 16, 17, 19)
  course = course_of(random_vote(bloc_count, :small, 1))
  expect course.places.filter_map(holder => holder).sorted()
    == List.filled_by(bloc_count, bloc => bloc)

  var visited = List<u32>()
  for stretch in course.split(each(1, 4)) {
    course.each_sheet(stretch, (later_members, _) => visited.push(later_members))
  }

  expect visited.sorted() == List.filled_by(1 << max(bloc_count - sheet_blocs, 0), i => u32(i))
}

fn Course.word_bits(self) -> Int {
  match @words {
    :bits8(_) => 8
    :bits16(_) => 16
    :bits32(_) => 32
    :full(_) => 64
  }
}

// Five of these blocs have 15, 30, 125 or 255 of a tally, which fill their fields or nearly do.
test "the word is the narrowest that has room, and a full one still works" {
  (weight, asked, bits) = each(
    (Tallies(25, 9, 9), Tallies(1, 0, 0), 8),
    (Tallies(26, 9, 9), Tallies(1, 0, 0), 16),
    (Tallies(900, 1, 1), Tallies(0, 1, 1), 8),
    (Tallies(6, 3, 3), Tallies(1, 1, 1), 16),
    (Tallies(7, 3, 3), Tallies(1, 1, 1), 32),
    (Tallies(51, 25, 3), Tallies(1, 1, 1), 32),
    (Tallies(94, 0, 0), Tallies(1, 0, 0), 64),
  )
  needed = each(1, 8, 16, 17)
  vote = Vote {
    weights: List.filled(16, weight),
    thresholds: Tallies(
      needed * asked.seats * weight.seats,
      needed * asked.regions * weight.regions,
      needed * asked.committees * weight.committees,
    ),
  }

  course = course_of(vote)
  expect course.word_bits() == bits
  expect_the_models_outcomes(vote, course, Stretch { first: 0, end: 1 })
}

type FirstSheet = Int where 0 <= it < (1 << (30 - sheet_blocs)) - 1

test "a walk can start anywhere, and finds the model's winners" (
  scale: Scale,
  seed: u64,
  first: FirstSheet,
) {
  vote = random_vote(30, scale, seed)
  expect_the_models_outcomes(vote, course_of(vote), Stretch {
    first: u32(first),
    end: u32(first + 2),
  })
}

test "the outer blocs change one at a time, and their word follows" {
  course = course_of(random_vote(30, :huge, 1))
  var outer = Outer.at(course, (u32(1) << 18) - 5)
  for _ in 0..10 {
    before = gray_code(outer.lap)
    outer.advance(course)
    expect (before ^ gray_code(outer.lap)).count_ones() == 1
    expect outer == Outer.at(course, outer.lap)
  }
}
