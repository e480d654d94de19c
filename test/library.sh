#!/bin/sh
# Adds the library to a new project, as README.md says to, and clears an auction from there.
set -eu

library=$(cd "$(dirname "$0")/../src/auction" && pwd)
folder=$(mktemp -d)
trap 'rm -r "$folder"' EXIT

stet new "$folder/caller" tool empty
cd "$folder/caller"
stet add "$library" trade/auction

cat > src/main.stet <<'END'
import trade/auction { Trade }
import trade/auction/orders { Order }

fn main() {
  submitted = [
    Order { id: "Ann", side: :buy, quantity: 10, limit: 9.00 },
    Order { id: "Bob", side: :sell, quantity: 15, limit: 4.00, minimum: 5 },
  ]

  trade: Trade = auction.clear(submitted, last_price: 6.50).trade else return
  Console.print("{trade.volume} at {trade.price}")
}
END

printed=$(stet run src/main.stet)
[ "$printed" = "10 at 6.50" ] || { echo "expected 10 at 6.50, but got: $printed"; exit 1; }
