// What can be wrong with the input.

pub table Problem      | message: Str {
  not_utf8             | "this isn't UTF-8 text"
  odd_line_break(Char) | "a line has to end with LF or CR LF, and this has another kind of line break"
  unknown_line         | "expected `bloc NAME: SEATS REGIONS COMMITTEES`, or the same with `rule`, or a change that --help lists"
  no_name              | "expected a name before the colon"
  nobody_to_drop       | "expected a bloc's name after `drop`"
  values_in_name       | "a name runs to the last colon, and can't have a `#` after a colon, or three words in a row that each have a digit"
  unprintable(Char)    | "a name can't have a tab, a direction mark or another control character"
  repeated_name        | "that name is already taken"
  bad_numbers          | "expected three whole numbers, 0 or more: seats, regions and committees"
  bad_needs            | "expected three whole numbers, 0 or more, or shares such as 2/3, 55% or >1/2"
  bad_share            | "expected a share such as 2/3, >1/2 or 66.67%, with at most two decimals"
  bad_denominator      | "a fraction's denominator has to be from 1 to 1,000,000"
  over_the_whole       | "a share can't be more than the whole"
  misplaced_share      | "only a rule takes shares, so give whole numbers"
  huge_number          | "that number is too large for one 64-bit word"
  too_many_blocs       | "a senate can have at most 30 blocs"
  too_wide             | "the three tallies need more than one 64-bit word, so count in larger units"
  early_change         | "a change has to follow a later rule, since the first is the senate as it stands"
  unknown_bloc         | "this names a bloc that has no `bloc` line"
  named_twice          | "one rule's changes can name a bloc only once"
  bad_members          | "expected names with ` + ` between them, and in quotes if they have a plus"
  too_few_members      | "a merge needs two or more blocs, as in `merge Farmers + Guilds`"
  merged_is_taken      | "the merged bloc is named by its list of members, and that name is taken"
  nobody_left          | "this rule's changes leave no blocs"
  no_blocs             | "there are no blocs, so add a line such as `bloc Farmers: 30 2 1`"
  no_rules             | "there is no rule, so add a line such as `rule current: 51 0 0`"
}

// A character that's at fault can't be seen, so it's given by its code.
fn Problem.in_full(self) -> Text {
  match self {
    :odd_line_break(char) | :unprintable(char) => "{@message} (U+{Int(char).hex(4).upper_ascii()})"
    else => @message
  }
}

// The line number is none if the problem is something that's missing from the whole input.
pub data Refusal { problem: Problem, line_number: Int? }

pub fn Refusal.message(self) -> Text {
  place = if @line_number is some(number) { "line {number}: " } else { "" }
  "{place}{@problem.in_full()}"
}
