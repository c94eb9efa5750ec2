// The shared board of bundle sizes, and the one way to add to it.
part rounds

// Without a largest bundle, a player could stall forever by doubling.
pub const largest = 50

// The size of a bundle, in strands.
pub type Bundle = Int where 1 <= it <= largest

// The two sizes that a turn adds. They're equal when it doubles one.
pub data Recipe { first: Int, second: Int }

pub type Refusal = not_on_board(Int) | already_made(Int) | too_large(Int) | out_of_reach(Int)

// The sizes are in the order that they were made.
pub type Board { pub readonly sizes: List<Bundle> }
  claim @sizes.size >= 1 and @sizes[0] == 1
  // Every new size is the sum of two that were there before it.
  claim every at in 1..@sizes.size {
    any i in 0..at {
      any j in 0..at { @sizes[i] + @sizes[j] == @sizes[at] }
    }
  }
  // No size is made twice.
  claim every at in 0..@sizes.size {
    every earlier in 0..at { @sizes[earlier] != @sizes[at] }
  }

pub fn Board.new() -> Board {
  claim result.sizes == [1]

  Board { sizes: [1] }
}

pub fn Board.has(self, size: Int) -> Bool {
  claim result == any made in @sizes { made == size }

  @sizes.any(made => made == size)
}

// Whether `size` is a legal move.
pub spec fn Board.can_make(self, size: Bundle) -> Bool {
  not @sizes.has(size) and any first in @sizes {
    any second in @sizes { first + second == size }
  }
}

// Whether `recipe` is a legal move.
pub spec fn Board.accepts(self, recipe: Recipe) -> Bool {
  sum = recipe.first + recipe.second
  @has(recipe.first) and @has(recipe.second) and sum <= largest and not @has(sum)
}

// Puts the recipe's sum on the board and returns it, or fails with a Refusal.
pub fn Board.make(edit self, recipe: Recipe) -> Bundle {
  claim succeeds == (old self).accepts(recipe)
  claim if succeeds {
    result == recipe.first + recipe.second and @sizes == old @sizes + [result]
  }

  claim if fails { @sizes == old @sizes }

  if not @has(recipe.first) { fail Refusal.not_on_board(recipe.first) }
  if not @has(recipe.second) { fail Refusal.not_on_board(recipe.second) }
  total = recipe.first + recipe.second
  size = Bundle.of(total) else fail Refusal.too_large(total)
  if @has(size) { fail Refusal.already_made(size) }

  @sizes.push(size)
  size
}

// Takes back all but the first `count` sizes.
pub fn Board.truncate(edit self, count: Int) {
  proved require 1 <= count <= @sizes.size
  claim @sizes == (old @sizes)[..count]

  @sizes.truncate(count)
}

// Finds two sizes on the board that add up to `size`. It picks the closest pair, so it doubles
// where it can.
pub fn Board.recipe_for(self, size: Bundle) -> Recipe? {
  claim (result is none) == every part in @sizes { not @has(size - part) }
  claim if result is some(recipe) {
    @has(recipe.first) and @has(recipe.second) and recipe.first + recipe.second == size
  }

  first = try @sizes.filter(part => @has(size - part)).min_by(part => max(part, size - part))
  Recipe { first: max(first, size - first), second: min(first, size - first) }
}
