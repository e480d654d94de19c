#!/bin/sh
# Adds the library to a new project, as README.md says to, and settles an auction from there.
set -eu

library=$(cd "$(dirname "$0")/../src/auction" && pwd)
folder=$(mktemp -d)
trap 'rm -r "$folder"' EXIT

stet new "$folder/caller" tool empty
cd "$folder/caller"
stet add "$library" trade/auction

cat > src/main.stet <<'END'
import trade/auction { Trade }
import trade/auction/orders { Order, Step }
import trade/auction/settlement { Settlement }
import trade/auction/statements { Statement }

fn main() {
  submitted = [
    Order { id: "Ann", side: :buy, quantity: 10, limit: 9.00 },
    Order { id: "Bob", side: :sell, quantity: 15, limit: 4.00, minimum: 5 },
  ]

  trade: Trade = auction.clear(submitted, last_price: 6.50).trade else return
  Console.print("{trade.volume} at {trade.price}")

  settled = Settlement.of([submitted[0].for_member("Ashby"), submitted[1]], last_price: 6.50)
  statement = Statement.of(settled, "Bob") else return
  for each in statement.deliveries { Console.print("{each.buyer} owes {each.amount()}") }

  step: Step = 0.25
  for each in Settlement.of(submitted, last_price: 6.70, round_to: step).deliveries {
    Console.print("rounded to {each.price}")
  }
}
END

printed=$(stet run src/main.stet)
expected="10 at 6.50
Ashby owes 65.00
rounded to 6.75"
[ "$printed" = "$expected" ] || { echo "expected $expected, but got: $printed"; exit 1; }
