// Visits coalitions in Gray code order, on 64 walks that run side by side in vector lanes.
//
// The first six blocs are the lane blocs. They never change: lane k has those whose bits are set
// in k. The rest are the walking blocs. At each step one of them joins or leaves in every lane, so
// each new coalition costs one addition and one mask.
import masks
import ./coalitions { Coalition, changed_bit, gray_code, has_member }
import ./game { Game }
import ./layout { is_winning }

pub const lane_blocs = 6
const lane_count = 1 << lane_blocs

// Bit k is set for lane k.
pub type Lanes = u64

// The lanes that each lane bloc is a member in.
pub const lanes_with: [Lanes; lane_blocs] = [
  0xaaaa_aaaa_aaaa_aaaa,
  0xcccc_cccc_cccc_cccc,
  0xf0f0_f0f0_f0f0_f0f0,
  0xff00_ff00_ff00_ff00,
  0xffff_0000_ffff_0000,
  0xffff_ffff_0000_0000,
]

pub type Walk {
  // The walking blocs that are members now.
  pub readonly members: Coalition,
  words: [u64; lane_count],
  // With fewer than six blocs, some lanes stand for no coalition.
  lanes_in_use: Lanes,
}

// The steps from first up to end.
pub data Steps { first: u32, end: u32 } where first < end

// Divides all of a game's steps into equal parts, which can be walked on different cores.
pub fn split(game: Game, max_parts: Int) -> List<Steps> {
  require max_parts.is_power_of_two()

  step_count = 1 << max(game.bloc_count() - lane_blocs, 0)
  part_count = min(step_count, max_parts)
  size = step_count / part_count
  List.filled_by(part_count, part => Steps { first: u32(part * size), end: u32((part + 1) * size) })
}

pub inline fn each_step(game: Game, steps: Steps, visit: fn(Walk)) {
  var walk = Walk.at(game, steps.first), step = steps.first
  loop {
    visit(walk)
    step += 1
    if step == steps.end { break }
    walk.advance_to(game, step)
  }
}

pub inline fn Walk.winners(self, game: Game) -> Lanes {
  guards = game.guards
  masks.bitmask_x64(lane => is_winning(@words[lane], guards)) & @lanes_in_use
}

fn Walk.at(game: Game, step: u32) -> Walk {
  members = gray_code(step) << lane_blocs
  var words = [u64(0); lane_count], lanes_in_use: Lanes = 0
  for lane in 0..min(lane_count, 1 << game.bloc_count()) {
    words[lane] = game.word_of(members | u32(lane))
    lanes_in_use |= u64(1) << lane
  }

  Walk { members, words, lanes_in_use }
}

inline fn Walk.advance_to(edit self, game: Game, step: u32) {
  bloc = lane_blocs + changed_bit(step)
  @members ^= u32(1) << bloc

  // A bloc leaves by adding the two's complement of its weight, so these sums are meant to wrap.
  weight = game.packed_weights[bloc]
  change = if has_member(@members, bloc) { weight } else { 0 -% weight }
  for lane in 0..lane_count { @words[lane] = @words[lane] +% change }
}
