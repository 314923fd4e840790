// The few best prefixes to some point of the search, best first. A prefix is a chain so far.
//
// Most points have just the prefixes of one earlier point, with one more link. So a ranking is a
// small value that refers to entries which never change, and new ones are only made when two are
// merged.
import ./link { Bond, Link, close_margin }

// A prefix that ends at a node is named by its rank among that node's prefixes. The bond leads on
// from there.
pub data Prefix { node: u32, rank: u16, bond: Bond }

data Entry { node: u32, rank: u16, bond: Bond, behind: u8 }

// No prefix scores less than this.
pub const any_score = Int(i32.min_value())

const no_node: u32 = 0xffff_ffff

// If `node` or `bond` is given, it takes the place of what the entries say.
pub type Ranking {
  pub readonly best: i32 = 0,
  pub readonly size: u16 = 0,
  first: u32 = 0,
  node: u32 = no_node,
  bond: Bond? = none,
}

pub fn Ranking.empty() -> Ranking { Ranking {} }

// The one prefix that has no links yet.
pub fn Ranking.start() -> Ranking { Ranking { size: 1 } }

// Takes the prefixes that arrive at a node on through it, which earns `score`.
pub inline fn Ranking.through(self, node: u32, score: i32) -> Ranking {
  Ranking { ..self, best: @best + score, node }
}

pub inline fn Ranking.with_link(self, bond: Bond, score: i32) -> Ranking {
  Ranking { ..self, best: @best + score, bond }
}

pub inline fn Ranking.follow(self, next: Link) -> Ranking {
  @with_link(next.bond(), i32(next.score()))
}

// The lowest score that a merge with these could keep.
pub inline fn Ranking.least_close(self) -> Int {
  if @size > 0 { Int(@best) - close_margin } else { any_score }
}

// Whether prefixes with this score would all be dropped in a merge with these.
pub inline fn Ranking.outclasses(self, score: Int) -> Bool { score < @least_close() }

// Holds the entries of all rankings. None of those has more than `limit` prefixes.
pub type Rankings { pub readonly limit: u16, entries: List<Entry> }

pub fn Rankings.new(limit: u16) -> Rankings {
  require limit > 0

  Rankings { limit, entries: [Entry { node: no_node, rank: 0, bond: :gap, behind: 0 }] }
}

pub inline fn Rankings.score(self, ranking: Ranking, rank: u16) -> i32 {
  ranking.best - @entries[ranking.first + rank].behind
}

pub inline fn Rankings.prefix(self, ranking: Ranking, rank: u16) -> Prefix {
  if ranking.node != no_node and ranking.bond is some(bond) {
    return Prefix { node: ranking.node, rank, bond }
  }

  entry = @entries[ranking.first + rank]
  bond = ranking.bond else entry.bond
  if ranking.node == no_node {
    Prefix { node: entry.node, rank: entry.rank, bond }
  } else {
    Prefix { node: ranking.node, rank, bond }
  }
}

// How a merge orders prefixes that have the same score.
pub type Ties =
  | by_ranking  // Those of an earlier ranking come first.
  | by_node  // Each ranking has to be in that order already. A prefix that's in both is kept once.

// Keeps the best prefixes of both. It makes no entries if they're all in one of the two.
pub inline fn Rankings.merge(
  edit self,
  earlier: Ranking,
  later: Ranking,
  ties: Ties = :by_ranking,
) -> Ranking {
  if later.size == 0 or earlier.outclasses(later.best) { return earlier }
  if earlier.size == 0 or later.outclasses(earlier.best) { return later }
  if @has_no_room(earlier, later, ties) { return earlier }

  var both = [Cursor.at_start(earlier), Cursor.at_start(later)]
  @interleave(edit both, ties)
}

// Gives what merging them in turn would, without making entries for the rankings in between.
pub fn Rankings.merge_all(edit self, all: [Ranking]) -> Ranking {
  if all.size <= 1 { return all.first() else Ranking.empty() }
  var cursors = all.map(ranking => Cursor.at_start(ranking))
  @interleave(edit cursors, :by_ranking)
}

// Whether the earlier ranking is full, and its last prefix still comes before all of the later one.
inline fn Rankings.has_no_room(self, earlier: Ranking, later: Ranking, ties: Ties) -> Bool {
  if earlier.size < @limit { return false }
  last = @limit - 1
  if @score(earlier, last) != later.best { return @score(earlier, last) > later.best }
  ties is :by_ranking or not is_before(@prefix(later, 0), @prefix(earlier, last))
}

inline fn is_before(a: Prefix, b: Prefix) -> Bool { (a.node, a.rank) < (b.node, b.rank) }

// The next prefix that a merge will take from a ranking. Past the end, its score is `any_score`.
data Cursor { ranking: Ranking, rank: u16, score: Int }

inline fn Cursor.at_start(ranking: Ranking) -> Cursor {
  Cursor { ranking, rank: 0, score: if ranking.size > 0 { ranking.best } else { any_score } }
}

inline fn Rankings.advance(self, edit cursor: Cursor) {
  (ranking, rank) = (cursor.ranking, cursor.rank + 1)
  cursor.rank = rank
  cursor.score = if rank < ranking.size { @score(ranking, rank) } else { any_score }
}

// Makes the entries for any merge, a score at a time. A prefix that isn't close to the best never
// will be, since the same links will be added to both.
inline fn Rankings.interleave(edit self, edit cursors: [Cursor], ties: Ties) -> Ranking {
  (first, best) = (u32(@entries.size), i32(best_left(cursors)))
  var score = Int(best), size: u16 = 0
  while score > any_score and best - score <= close_margin {
    for index in 0..cursors.size {
      while cursors[index].score == score {
        Prefix { node, rank, bond } = @take_tied(edit cursors[index..], ties)
        @entries.push(Entry { node, rank, bond, behind: u8(best - score) })
        size += 1
        if size == @limit { return Ranking { best, size, first } }
      }
    }

    score = best_left(cursors)
  }

  Ranking { best, size, first }
}

inline fn best_left(cursors: [Cursor]) -> Int {
  var best = any_score
  for cursor in cursors { best = max(best, cursor.score) }
  best
}

// Takes the first cursor's next prefix, or another's that has the same score and wins the tie.
inline fn Rankings.take_tied(self, edit cursors: [Cursor], ties: Ties) -> Prefix {
  var winner = 0, prefix = @prefix(cursors[0].ranking, cursors[0].rank)
  if ties is :by_node {
    for index in 1..cursors.size {
      if cursors[index].score != cursors[0].score { continue }
      rival = @prefix(cursors[index].ranking, cursors[index].rank)
      if is_before(rival, prefix) {
        (winner, prefix) = (index, rival)
      } else if rival == prefix {
        @advance(edit cursors[index])
      }
    }
  }

  @advance(edit cursors[winner])
  prefix
}
