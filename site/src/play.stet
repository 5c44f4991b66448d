// The state of the game that's on the frame.
import ./rules/book
import ./rules/game { Game }
import ./rules/routes

pub live pattern = book.patterns[0]
pub live puzzle = @pattern.puzzle()
pub live frame = @puzzle.solution.frame
pub live game = Game(@puzzle)

// Where the rest of the thread would fall if it took no more detours.
pub live outlook = routes.finished_directly(@game.winding)
