// Each step makes a ranking from earlier ones, which it names by their positions.
type Step = through(u8, score: u8) | link(u8, Bond, score: u8) | merge(u8, u8)

fn listed(rankings: Rankings, ranking: Ranking) -> List<(Int, Prefix)> {
  List.filled_by(ranking.size, rank => {
    (Int(rankings.score(ranking, u16(rank))), rankings.prefix(ranking, u16(rank)))
  })
}

test "rankings hold what sorted lists of prefixes would" (steps: List<Step>, limit: u8) {
  count = 1 + limit % 6
  var rankings = Rankings(count), made: List<Ranking> = [Ranking.empty(), Ranking.start()]
  var models = made.map(ranking => listed(rankings, ranking))
  for node, step in steps {
    match step {
      :through(from, score) => {
        (index, gain) = (from % made.size, Int(score % 7))
        made.push(made[index].through(u32(node), i32(gain)))
        models.push(List.filled_by(models[index].size, rank => {
          (total, prefix) = models[index][rank]
          (total + gain, Prefix { node: u32(node), rank: u16(rank), bond: prefix.bond })
        }))
      }
      :link(from, bond, score) => {
        (index, gain) = (from % made.size, Int(score % 7) - 3)
        made.push(made[index].with_link(bond, i32(gain)))
        models.push(
          models[index].map(((total, prefix)) => (total + gain, Prefix { ..prefix, bond }))
        )
      }
      :merge(earlier, later) => {
        (a, b) = (earlier % made.size, later % made.size)
        made.push(rankings.merge(made[a], made[b]))
        all = (models[a] + models[b]).sorted_by(each => -each.0)
        models.push(all.filter(each => each.0 >= all[0].0 - close_margin).first_items(count).list())
      }
    }
  }

  expect made.map(ranking => listed(rankings, ranking)) == models
}

// Each of these nodes has two prefixes, and is in the first ranking, the second, or both.
data Member { score: u8, is_in_a: Bool, is_in_b: Bool }

test "a merge whose ties go by node gives what merging all their nodes in turn would" (
  members: List<Member>,
  limit: u8,
) {
  var rankings = Rankings(1 + limit % 9), a = Ranking.empty(), b = a, both = a
  for index, member in members {
    arrivals = rankings.merge(Ranking.start(), Ranking.start().through(0, -i32(member.score % 3)))
    prefixes = arrivals.through(u32(index), i32(member.score % 7))
    if member.is_in_a { a = rankings.merge(a, prefixes) }
    if member.is_in_b { b = rankings.merge(b, prefixes) }
    if member.is_in_a or member.is_in_b { both = rankings.merge(both, prefixes) }
  }

  united = rankings.merge(a, b, :by_node)
  expect listed(rankings, united) == listed(rankings, both)
}

test "merging many rankings at once gives what merging them in turn would" (
  scores: List<(u8, u8)>,
  limit: u8,
) {
  var rankings = Rankings(1 + limit % 9), all = List<Ranking>(), in_turn = Ranking.empty()
  for node, (score, behind) in scores {
    arrivals = rankings.merge(Ranking.start(), Ranking.start().through(0, -i32(behind % 5)))
    all.push(arrivals.through(u32(node), i32(score % 7)))
    in_turn = rankings.merge(in_turn, all[node])
  }

  at_once = rankings.merge_all(all)
  expect listed(rankings, at_once) == listed(rankings, in_turn)
}
