usage: decide [options] [FILE]
Reports how often each voting bloc is decisive. The input has up to 30 blocs, and one or more
rules. Later rules are compared with the first. Each line gives seats, regions and committees:

bloc Hill Farmers: 30 2 1
rule current: 51 0 0

A rule's threshold may be a share of the total, as a fraction or a percentage. With > in front,
a coalition has to exceed it:

rule reform: 66.67% >1/2 0

Under any rule but the first, these lines change the senate for that rule alone:

set Harbor Guilds: 30 2 2
admit New Towns: 8 1 0
drop Outer Isles
merge Hill Farmers + River Towns

In a merge, put a name in quotes if the report's lists do, as in "Greens + Left" + Farmers.

With --with, each list has only the minimal winning coalitions that one bloc is in. Write its
name as any rule's table does. Another case of letters usually works too. A bloc is followed into
a merge only if it has a `bloc` line.

  FILE          the senate, or standard input if it's left out
  -l, --list N  list up to N minimal winning coalitions for each rule (at least 0) (10 by default)
  --with NAME   count and list only the ones that this bloc is in
  -h, --help
