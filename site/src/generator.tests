import ./book
import ./chart
import ./helpers { fresh_puzzle }
import ./search { all_answers }

fn expect_sound(recipe: Recipe, seed: Int) {
  var rng = random.new(seed)
  made = fresh_puzzle(recipe, edit rng)
  expect made.plain.width == recipe.width and made.plain.seekers.size == recipe.seekers
  expect made.total == recipe.children
  expect made.row_counts.any(count => count is none)
    and made.row_counts.any(count => count is not none)
  expect all_answers(made).size == 1
  expect book.Level.of("Saved", chart.write(made))?.puzzle() == made
}

test "a small puzzle follows its recipe and has one answer" { expect_sound(:small, each(0..40)) }

test "so does a medium one" { expect_sound(:medium, each(0..10)) }

test "so does a large one" {
  set_time_limit(2m)
  seed = each(0..2)
  expect_sound(:large, seed)
}
