// Short threads that always finish, as both text and a tree, so that all their runs can be tried.

import ./programs { Action, Drawn, Expression, Statement }

pub table Piece | lines: Str {
  plain         | "x = y"
  copying       | "atomic s;y = x;end"
  guarded       | "lock m;atomic s;x = x + 1;end;unlock m"
  choosing      | "atomic s;if x == 0;y = 1;end;end"
  looping       | "local n = 0;while n < 1;n = n + y + 1;end"
}

// A program with a thread for each piece. Its tree has no line numbers.
pub fn program_of(pieces: [Piece]) -> Drawn {
  var lines = "shared x = 0;shared y = 0;mutex m"
  for at, piece in pieces { lines.add(";thread t{at};{piece.lines};end") }
  Drawn {
    source: lines.replace(";", "\n"),
    variables: Map.of_pairs([("x", 0), ("y", 0)]),
    threads: pieces.map(piece => tree_of(piece)),
  }
}

fn tree_of(piece: Piece) -> List<Statement> {
  (x, y, n) = (Expression.name("x"), Expression.name("y"), Expression.name("n"))
  (zero, one) = (Expression.number(0), Expression.number(1))
  match piece {
    :plain => block([:assign("x", y)])
    :copying => block([section(:assign("y", x))])
    :guarded => block([:lock("m"), section(:assign("x", binary(x, "+", one))), :unlock("m")])
    :choosing => block([section(:branch(binary(x, "==", zero), block([:assign("y", one)]), []))])
    :looping => {
      body = block([:assign("n", binary(binary(n, "+", y), "+", one))])
      block([:assign("n", zero), :repeat(binary(n, "<", one), body, 0)])
    }
  }
}

fn block(actions: [Action]) -> List<Statement> {
  actions.map(action => Statement { line: 0, action })
}

fn section(action: Action) -> Action { :section("s", block([action])) }

fn binary(left: Expression, symbol: Str, right: Expression) -> Expression {
  :binary(Frozen.of(left), symbol, Frozen.of(right))
}
