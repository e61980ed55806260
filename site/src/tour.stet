// The twelve chosen rings, which bring in the kinds of statement a few at a time.
import ./puzzle { Puzzle }
import ./ring { Position, Ring }
import ./statement { Seat, Statement, Truths }

pub const length = 12

pub type Number = Int where 1 <= it <= length

pub data Stop { title: Text, tip: Text, statements: List<Statement>, true_seats: List<Seat> }

pub fn numbers() -> List<Number> { List.filled_by(length, i => Number(i + 1)) }

pub fn stop(number: Number) -> Stop { stops[number - 1] }

pub fn Stop.puzzle(self) -> Puzzle {
  start = Position { truths: Truths.of(@true_seats) }
  Puzzle.of(Ring { statements: @statements }, start) else panic("a tour ring isn't fit to deal")
}

const stops: List<Stop> = [
  Stop {
    title: "A Small Quarrel",
    tip: "This one ends with only Red true. Shade the lamp when a card is about to flip away from that.",
    statements: [:lying(1), :both_neighbors_right, :lying(0)],
    true_seats: [0, 1],
  },
  Stop {
    title: "Bad Neighbors",
    tip: "Watching is free. Let the lamp go round until you see your moment.",
    statements: [:both_neighbors_lying, :both_neighbors_right, :lying(0), :both_neighbors_lying],
    true_seats: [2],
  },
  Stop {
    title: "Odd One Out",
    tip: "Only one pattern satisfies every card. Work that out first, and then steer toward it.",
    statements: [:one_neighbor_lying, :right(0), :one_neighbor_lying, :lying(2)],
    true_seats: [2],
  },
  Stop {
    title: "Two of a Kind",
    tip: "Two liars are as alike as two honest cards.",
    statements: [:alike(1, 2), :lying(0), :lying(4), :alike(0, 4), :both_neighbors_right],
    true_seats: [0, 2],
  },
  Stop {
    title: "The Long Way",
    tip: "This argument takes four laps to repeat itself, and just one moment in them leads to par.",
    statements: [
      :right(3), :one_neighbor_lying, :lying(1), :one_neighbor_lying, :both_neighbors_right,
    ],
    true_seats: [1],
  },
  Stop {
    title: "Pointing Fingers",
    tip: "A card that accuses two others is right if either of them is lying.",
    statements: [
      :either_lying(2, 4), :both_neighbors_right, :right(3), :one_neighbor_lying,
      :either_lying(1, 2),
    ],
    true_seats: [0, 2, 4],
  },
  Stop {
    title: "Ifs and Buts",
    tip: "An “if” is false only when its first card is right and its second is lying.",
    statements: [
      :right(4), :one_neighbor_lying, :either_lying(3, 5), :if_then(2, 0), :lying(1),
      :either_lying(1, 4),
    ],
    true_seats: [0, 1, 3, 5],
  },
  Stop {
    title: "Mob Rule",
    tip: "“Most” means more than half, and a card never counts itself.",
    statements: [
      :lying(4), :both_neighbors_right, :if_then(1, 4), :both_neighbors_lying, :most_others_lying,
      :one_neighbor_lying,
    ],
    true_seats: [0, 2, 5],
  },
  Stop {
    title: "The Head Count",
    tip: "A card that counts is listening to everyone, so a flip anywhere can upset it.",
    statements: [
      :either_lying(4, 6), :both_neighbors_right, :alike(1, 4), :lying(6), :lying(3),
      :others_right(2), :most_others_lying,
    ],
    true_seats: [0, 1, 3],
  },
  Stop {
    title: "Hall of Mirrors",
    tip: "A card may have to be wrong for a while, so that another can come right.",
    statements: [
      :one_neighbor_lying, :right(5), :both_neighbors_right, :alike(1, 6), :most_others_lying,
      :both_neighbors_lying, :right(3),
    ],
    true_seats: [0, 4],
  },
  Stop {
    title: "Full House",
    tip: "Every seat is taken. Start from a card that speaks of just one other, and follow the chain.",
    statements: [
      :either_lying(5, 7), :if_then(4, 7), :if_then(6, 5), :lying(0), :lying(3), :alike(1, 4),
      :others_right(2), :one_neighbor_lying,
    ],
    true_seats: [1, 2, 3],
  },
  Stop {
    title: "The Last Word",
    tip: "Eight cards, five skips, and no room for a wasted one.",
    statements: [
      :lying(2), :others_right(2), :one_neighbor_lying, :most_others_lying, :lying(1), :right(4),
      :both_neighbors_right, :both_neighbors_lying,
    ],
    true_seats: [0, 2, 4, 5, 6],
  },
]
