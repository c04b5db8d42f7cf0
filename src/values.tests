fn threshold_of(word: Str, total: Amount) -> Int { parse_share(word).threshold(total) }

const largest_total = (1 << 61) - 1

test threshold_of {
  "2/3", 9                        => 6
  "2/3", 10                       => 7
  ">2/3", 9                       => 7
  ">2/3", 10                      => 7
  "55%", 100                      => 55
  ">50%", 100                     => 51
  "66.67%", 3                     => 3
  "66.66%", 3                     => 2
  "0.5%", 1000                    => 5
  "0.05%", 10_000                 => 5
  "007/010", 10                   => 7
  "0/1", 5                        => 0
  ">0%", 5                        => 1
  "100.00%", 5                    => 5
  ">1/1", 5                       => 6
  "1/2", 0                        => 0
  ">1/2", 0                       => 1
  "1/1000000", 1                  => 1
  "999999/1000000", largest_total => 2_305_840_703_370_684_738
  ">100%", largest_total          => 2_305_843_009_213_693_952
}

test "a malformed share, or one that's more than the whole, is refused" {
  cases: List<(Text, Problem)> = [
    ("51 > >51 >>1/2 >=1/2 <1/2 / /2 -1/2 +1/2 0.5/1 ½ 99999999999999999999/3", :bad_share),
    ("% 5%% %5 .5% 5.% 5.5.% 1.2.3% 66.667% 50.000% 66,67% -0% +5% 5.+5% 1e1% 1/2%", :bad_share),
    ("99999999999999999999% 184467440737095517%", :bad_share),
    ("1/ 1/2> 1/2/3 0/0 1/0 1/1000001 1/1,000 1/-2 1/99999999999999999999", :bad_denominator),
    ("3/2 >1000001/1000000 101% 100.01%", :over_the_whole),
  ]

  for (words, problem) in cases {
    for word in words.words() {
      expect (parse_share(word).written catch e { e.name }) == problem.name
    }
  }
}

test "every percentage is read as its own hundredths" {
  for hundredths in 0..=10_000 {
    units = hundredths / 100
    expect threshold_of("{units}.{(hundredths % 100).zero_pad(2)}%", 10_000) == hundredths
    if hundredths % 10 == 0 {
      expect threshold_of("{units}.{hundredths % 100 / 10}%", 10_000) == hundredths
    }

    if hundredths % 100 == 0 { expect threshold_of("{units}%", 10_000) == hundredths }
  }
}
