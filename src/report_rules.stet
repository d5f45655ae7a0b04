// What each part of the report has to say, as rows of cells before their columns are lined up.
import ./chamber { Chamber }
import ./exchanges { Exchange, Move }

// Below the heading there's a row for each move, in order, and nothing else.
pub spec fn shows_exchanges(rows: [List<Text>], chamber: Chamber, steps: [Exchange]) -> Bool {
  last = steps.last()
    else return rows.size == 1 and rows[0] == ["Exchange", "One place on", "Goes from", "To"]
  start = rows.size - last.moves.size
  start >= 0
    and shows_exchanges(rows[..start], chamber, steps[..steps.size - 1])
    and shows_moves(rows[start..], chamber, steps.size, last.moves)
}

// An exchange's number is beside its first move.
pub spec fn shows_moves(rows: [List<Text>], chamber: Chamber, number: Int, moves: [Move]) -> Bool {
  rows.size == moves.size and every at, move in moves {
    shows_move(rows[at], chamber, move)
      and rows[at][0].bytes == if at == 0 { signed_decimal(number) } else { [] }
  }
}

spec fn shows_move(row: [Text], chamber: Chamber, move: Move) -> Bool {
  row.size == 4
    and (chamber.committees.get(move.committee) is some(committee) and row[1] == committee.name)
    and (chamber.parties.get(move.from) is some(giver) and row[2] == giver.name)
    and (chamber.parties.get(move.to) is some(taker) and row[3] == taker.name)
}
