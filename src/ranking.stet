// The few best prefixes to some point of the search, best first. A prefix is a chain so far.
//
// Most points have just the prefixes of one earlier point, with one more link. So a ranking is a
// small value that refers to entries which never change, and new ones are only made when two are
// merged.
import ./link { Bond, Link, close_margin }

// A prefix that ends at a node is named by its rank among that node's prefixes. The bond leads on
// from there.
pub data Prefix { node: u32, rank: u16, bond: Bond }

data Entry { node: u32, rank: u16, bond: Bond, behind: u8 }

// No prefix scores less than this.
pub const any_score = Int(i32.min_value())

const no_node: u32 = 0xffff_ffff

// If `node` or `bond` is given, it takes the place of what the entries say.
pub type Ranking {
  pub readonly best: i32 = 0,
  pub readonly size: u16 = 0,
  first: u32 = 0,
  node: u32 = no_node,
  bond: Bond? = none,
}

pub fn Ranking.empty() -> Ranking { Ranking {} }

// The one prefix that has no links yet.
pub fn Ranking.start() -> Ranking { Ranking { size: 1 } }

// Takes the prefixes that arrive at a node on through it, which earns `score`.
pub inline fn Ranking.through(self, node: u32, score: i32) -> Ranking {
  Ranking { ..self, best: @best + score, node }
}

pub inline fn Ranking.with_link(self, bond: Bond, score: i32) -> Ranking {
  Ranking { ..self, best: @best + score, bond }
}

pub inline fn Ranking.follow(self, next: Link) -> Ranking {
  @with_link(next.bond(), i32(next.score()))
}

// The lowest score that a merge with these could keep.
pub inline fn Ranking.least_close(self) -> Int {
  if @size > 0 { Int(@best) - close_margin } else { any_score }
}

// Whether prefixes with this score would all be dropped in a merge with these.
pub inline fn Ranking.outclasses(self, score: Int) -> Bool { score < @least_close() }

// Holds the entries of all rankings. None of those has more than `limit` prefixes.
pub type Rankings { pub readonly limit: u16, entries: List<Entry> }

pub fn Rankings.new(limit: u16) -> Rankings {
  require limit > 0

  Rankings { limit, entries: [Entry { node: no_node, rank: 0, bond: :gap, behind: 0 }] }
}

pub inline fn Rankings.score(self, ranking: Ranking, rank: u16) -> i32 {
  ranking.best - @entries[ranking.first + rank].behind
}

pub inline fn Rankings.prefix(self, ranking: Ranking, rank: u16) -> Prefix {
  if ranking.node != no_node and ranking.bond is some(bond) {
    return Prefix { node: ranking.node, rank, bond }
  }

  entry = @entries[ranking.first + rank]
  bond = ranking.bond else entry.bond
  if ranking.node == no_node {
    Prefix { node: entry.node, rank: entry.rank, bond }
  } else {
    Prefix { node: ranking.node, rank, bond }
  }
}

// Keeps the best prefixes of both, and favors the earlier ranking in a tie. A prefix that isn't
// close to the best never will be, since the same links will be added to both.
pub inline fn Rankings.merge(edit self, earlier: Ranking, later: Ranking) -> Ranking {
  if later.size == 0 or earlier.outclasses(later.best) { return earlier }
  if earlier.size == 0 or later.outclasses(earlier.best) { return later }
  if earlier.size == @limit and later.best <= @score(earlier, @limit - 1) { return earlier }
  @interleave(earlier, later)
}

// Like `merge`, but a tie goes by the numbers of the prefixes' last nodes, as it has to in each
// ranking already. A prefix that's in both is kept once.
pub fn Rankings.unite(edit self, a: Ranking, b: Ranking) -> Ranking {
  if b.size == 0 or a.outclasses(b.best) { return a }
  if a.size == 0 or b.outclasses(a.best) { return b }

  (first, best) = (u32(@entries.size), max(a.best, b.best))
  if a.size == @limit and @standing(a, @limit - 1, best) <= @standing(b, 0, best) { return a }

  var i: u16 = 0, j: u16 = 0, size: u16 = 0
  while size < @limit {
    (in_a, in_b) = (@standing(a, i, best), @standing(b, j, best))
    (behind, _, _) = min(in_a, in_b)
    if behind > close_margin { break }

    @add_entry(if in_a <= in_b { @prefix(a, i) } else { @prefix(b, j) }, u8(behind))
    i += u16(in_a <= in_b)
    j += u16(in_b <= in_a)
    size += 1
  }

  Ranking { best, size, first }
}

// What `unite` sorts a prefix by. A rank that's past the end is too far behind to be kept.
inline fn Rankings.standing(self, ranking: Ranking, rank: u16, best: i32) -> (Int, u32, u16) {
  if rank == ranking.size { return (close_margin + 1, 0, 0) }
  prefix = @prefix(ranking, rank)
  (best - @score(ranking, rank), prefix.node, prefix.rank)
}

// Gives what merging them in turn would, without making entries for the rankings in between.
pub fn Rankings.merge_all(edit self, all: [Ranking]) -> Ranking {
  require all.all(ranking => ranking.size > 0)

  if all.size <= 1 { return all.first() else Ranking.empty() }

  first = u32(@entries.size)
  var best = all[0].best, size: u16 = 0, ranks = List.filled(all.size, u16(0))
  for ranking in all { best = max(best, ranking.best) }
  for behind in 0..=close_margin {
    for index, ranking in all {
      edit rank = ranks[index]
      while size < @limit and rank < ranking.size and best - @score(ranking, rank) == behind {
        @add_entry(@prefix(ranking, rank), u8(behind))
        rank += 1
        size += 1
      }
    }
  }

  Ranking { best, size, first }
}

inline fn Rankings.add_entry(edit self, prefix: Prefix, behind: u8) {
  @entries.push(Entry { node: prefix.node, rank: prefix.rank, bond: prefix.bond, behind })
}

fn Rankings.interleave(edit self, earlier: Ranking, later: Ranking) -> Ranking {
  (first, best) = (u32(@entries.size), max(earlier.best, later.best))
  var i: u16 = 0, j: u16 = 0
  while i + j < min(@limit, earlier.size + later.size) {
    is_earlier = j == later.size or (i < earlier.size and @score(earlier, i) >= @score(later, j))
    (ranking, rank) = if is_earlier { (earlier, i) } else { (later, j) }
    behind = best - @score(ranking, rank)
    if behind > close_margin { break }

    @add_entry(@prefix(ranking, rank), u8(behind))
    if is_earlier { i += 1 } else { j += 1 }
  }

  Ranking { best, size: i + j, first }
}
