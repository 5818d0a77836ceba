// The textbook table for the optimal string alignment distance.
fn plain_distance(first: [Char], second: [Char]) -> Int {
  var costs = List.filled_by(first.size + 1, i => List.filled_by(second.size + 1, j => i + j))
  for i in 1..=first.size {
    for j in 1..=second.size {
      replaced = costs[i - 1][j - 1] + Int(first[i - 1] != second[j - 1])
      costs[i][j] = min(replaced, min(costs[i - 1][j], costs[i][j - 1]) + 1)
      if i > 1 and j > 1 and first[i - 1] == second[j - 2] and first[i - 2] == second[j - 1] {
        costs[i][j] = min(costs[i][j], costs[i - 2][j - 2] + 1)
      }
    }
  }

  costs[first.size][second.size]
}

fn all_texts(max_size: Int) -> List<Text> {
  if max_size == 0 { return [""] }
  all_texts(max_size - 1).flat_map(rest => ["a", "b", "é"].map(start => start + rest)) + [""]
}

test "it agrees with the textbook on every pair of short texts" {
  texts = all_texts(5).map(text => text.char_list())
  for first in texts {
    for second in texts {
      distance = plain_distance(first, second)
      for typos in 0..=2 {
        expect is_within(first, second, typos) == (distance <= typos)
      }
    }
  }
}
