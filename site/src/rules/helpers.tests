// Lets the page's tests see what its views can't.
import ./puzzle { Puzzle }

pub fn soft_struts_of(puzzle: Puzzle) -> List<Int> { puzzle.soft_struts() }
pub fn culprit_of(puzzle: Puzzle) -> Int { puzzle.culprit }
