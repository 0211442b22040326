// The orders in which the scripts in test/ go over their topics.

import random

pub type Order = first_to_last | last_to_first | from_both_ends | shuffled | pairs_swapped

// The numbers from 0 to one less than count, in this order.
pub fn Order.arrange(self, count: Size, edit rng: random.Rng) -> List<Int> {
  var numbers = List.filled_by(count, number => number)
  match self {
    :first_to_last => {}
    :last_to_first => numbers.reverse()
    :from_both_ends => numbers.sort_by_int(number => min(number, count - number))
    :shuffled => rng.shuffle(edit numbers)
    :pairs_swapped => numbers.sort_by_int(number => -(number / 2))
  }

  numbers
}
