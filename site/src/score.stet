// How a win is marked.
import json { Json }

pub const max_stars = 3

pub type Stars = Int where 1 <= it <= max_stars

pub data Score is Json { skips: Size, stars: Stars }

pub fn Score.of(skips: Size, par: Size, was_hinted: Bool = false) -> Score {
  claim result.skips == skips
  claim (result.stars == max_stars) == (skips <= par and not was_hinted)
  claim (result.stars == 1) == (skips > par + 2)

  stars = if skips <= par and not was_hinted { 3 } else if skips - par <= 2 { 2 } else { 1 }
  Score { skips, stars }
}

// The two parts may come from different wins, since a hint can give fewer skips and fewer stars.
pub fn Score.best_with(self, other: Score) -> Score {
  // Playing again never spoils a record, and never invents one.
  claim result.skips <= @skips and result.skips <= other.skips
  claim result.stars >= @stars and result.stars >= other.stars
  claim [@skips, other.skips].has(result.skips) and [@stars, other.stars].has(result.stars)

  Score { skips: min(@skips, other.skips), stars: max(@stars, other.stars) }
}

expect [2, 3, 4, 5].map(skips => Score.of(skips, 2).stars) == [3, 2, 2, 1]
expect [2, 3, 4, 5].map(skips => Score.of(skips, 2, was_hinted: true).stars) == [2, 2, 2, 1]
