// The three kinds of loaf. Each has a tray of its own.
import ./inspector { Limits, loaves_per_tray }

// A loaf is sold as weighing `grams`, for `price` pence.
pub table Bread | title: Str   | grams: Int | price: Int {
  cob           | "Cobs"       | 400        | 70
  bloomer       | "Bloomers"   | 600        | 100
  farmhouse     | "Farmhouses" | 800        | 130
}

pub type Percent = Int where 0 <= it <= 100

// One loaf may be as light as `lightest` of its weight, but the tray has to be full weight.
pub fn Bread.limits(self, lightest: Percent) -> Limits {
  claim result.lightest * 100 == @grams * lightest and result.total == @grams * 4

  Limits { lightest: u16(@grams * lightest / 100), total: u16(@grams * loaves_per_tray) }
}

expect Bread.cob.limits(90) == Limits { lightest: 360, total: 1600 }
expect Bread.farmhouse.limits(85) == Limits { lightest: 680, total: 3200 }
