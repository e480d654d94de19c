// Shares out the lots that trade among one side's orders.
import ./orders { Lots, Order, Price, Quantity, total_lots, willing_lots }
import ./queues { Queue }
import ./sharing { share_by_size }

// Returns the lots for each order in the queue. Minimums play no part here.
pub fn ration(queue: Queue, volume: Quantity) -> List<Lots> {
  proved require volume <= total_lots(queue.orders)
  claim result.size == queue.orders.size and result.sum() == volume
  claim every at, order in queue.orders { result[at] <= order.quantity }

  // Better limits fill completely before worse ones get anything.
  claim every i, better in queue.orders {
    every j, worse in queue.orders {
      if better.beats(worse) and result[j] > 0 { result[i] == better.quantity }
    }
  }

  // Whoever gets lots accepts every price at which this side could supply the volume.
  claim every price: Price {
    if willing_lots(queue.orders, price) >= volume {
      every at, order in queue.orders {
        if result[at] > 0 { order.accepts(price) }
      }
    }
  }

  orders = queue.orders

  // The lots run out among the orders in start..end, which all have the same limit.
  margin = orders[queue.last_served(volume)].rank()
  start = orders.partition_point(order => order.rank() < margin)
  end = orders.partition_point(order => order.rank() <= margin)

  var shares: List<Lots> = orders[..start].map(order => Lots(order.quantity))
  shares.append(share_by_size(orders[start..end], volume - shares.sum()))
  shares.grow_to(orders.size, 0)
  shares
}
