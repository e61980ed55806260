// The game that's being played.
import ./game { Game }
import ./tour

pub var current = Game(tour.stop(1).puzzle())

pub live ring = @current.ring()
pub live truths = @current.truths()
