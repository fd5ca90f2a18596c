import changepoints { Counts }
import ../sampler/exhaustive { exact_posterior }

test "the exact chances are those from listing every segmentation" {
  (min_length, required) = each<(Int, List<Int>)>((1, []), (3, []), (2, [8]), (1, [3, 4]))
  prior = each<ChangePrior>(:expected_changes(2.0), :change_chance(0.3))
  missing = each<List<Int>>([], [0, 4, 5, 7, 11])
  series = Counts([1, 0, 2, 6, 4, 7, 1, 3, 0, 0, 5, 2], missing: missing)

  var unexplained = exact_chances(series, min_length, required, prior)
  for edges, chance in exact_posterior(series, min_length, required, prior) {
    unexplained.of_pieces[edges.size - 1] -= chance
    for at in edges[1..edges.size - 1] { unexplained.of_change[at] -= chance }
  }

  expect (unexplained.of_pieces + unexplained.of_change).all(chance => chance.abs() < 1e-12)
}
