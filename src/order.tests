import ./day { Day }
import ./fixtures { friday_cobs, tight_cobs }

test "each tin has its maximum and its payment" {
  (tin, maximums, payment) = each(
    (Tin.roomy, [480, 720, 960], 30),
    (Tin.snug, [460, 690, 920], 60),
    (Tin.tight, [440, 660, 880], 120),
  )

  for tray, bread in Bread.all {
    order = tin.order_for(bread)
    expect order.maximum == maximums[tray] and order.payment == payment
  }
}

test "a deal has each tin once, sized for its tray" (seed: u32) {
  var rng = random.new(seed)
  offers = deal_offers(edit rng)
  for tin in Tin.all {
    expect Bread.all.count(bread => offers[Int(bread)] == tin.order_for(bread)) == 1
  }
}

test "a loaf's fit changes where the oven could make the difference" {
  expect [488, 489, 511, 512].map(raw => tight_cobs.fit(raw)) == [:fits, :plump, :plump, :heavy]
}

test "an order that only an uneven oven can meet is at risk, and not lost" {
  expect tight_cobs.prospect([430, 430, 430, 505], friday_cobs) == :at_risk
  expect bake([430, 430, 430, 505], [10, 10, 10, 13]) == [387, 387, 387, 440]
  expect inspect([387, 387, 387, 440], friday_cobs).has_passed()
}

test "an order is lost if its tray can pass only with a loaf over the maximum" {
  expect oven.tray_outlook([425, 425, 425, 505], friday_cobs) == :risky
  expect tight_cobs.prospect([425, 425, 425, 505], friday_cobs) == :lost
}

// A raw loaf's weight, in thousandths of the weight that it's sold as. About 1,165 is right.
type Thousandths = Int where 1000 <= it <= 1350

test "a full tray's prospect is what trying all 625 ovens gives" (
  bread: Bread,
  tin: Tin,
  sizes: [Thousandths; 4],
) {
  (order, limits) = (tin.order_for(bread), bread.limits(Day.friday.lightest))
  raw: List<Size> = sizes.map(size => Size(bread.grams * size / 1000))
  var met = 0
  for index in 0..625 {
    baked = bake(raw, [10 + index % 5, 10 + index / 5 % 5, 10 + index / 25 % 5, 10 + index / 125])
    is_each_right = baked.all(grams => limits.lightest <= grams <= order.maximum)
    if is_each_right and baked.sum() >= limits.total { met += 1 }
  }

  expected: Prospect = if met == 625 { :sure } else if met == 0 { :lost } else { :at_risk }
  expect order.prospect(raw, limits) == expected
}
