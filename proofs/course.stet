// Why more climb never gives a kilometre less effort, or a faster limit.

part of course

pub proof fn steeper_is_harder(a: Kilometre, b: Kilometre, cap: Pace, hills: HillFigures) {
  require a.length_m == b.length_m, a.climb_m <= b.climb_m
  claim a.length_m * a.effort(hills) <= b.length_m * b.effort(hills)
  claim a.limit_ms(cap, hills) <= b.limit_ms(cap, hills)
}
