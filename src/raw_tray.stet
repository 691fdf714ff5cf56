// A tray that hasn't been baked yet, with all that it will be judged by.
import ./bread { Bread, Percent }
import ./inspector { Limits, loaves_per_tray }
import ./order { CutRange, Order, Prospect }
import ./oven { Outlook, tray_outlook }

pub data RawTray {
  bread: Bread,
  limits: Limits,
  // It's none unless the baker has taken this tray's order.
  order: Order? = none,
  // The raw weight of each loaf.
  loaves: List<Size> = [],
} where loaves.size <= loaves_per_tray

pub fn RawTray.new(bread: Bread, lightest: Percent) -> RawTray {
  RawTray { bread, limits: bread.limits(lightest) }
}

pub fn RawTray.is_full(self) -> Bool { @loaves.size == loaves_per_tray }

pub fn RawTray.with_loaf(self, grams: Size) -> RawTray {
  RawTray { ..self, loaves: @loaves + [grams] }
}

pub fn RawTray.outlook(self) -> Outlook { tray_outlook(@loaves, @limits) }

// It's none if the tray has no order.
pub fn RawTray.prospect(self) -> Prospect? { @order?.prospect(@loaves, @limits) }

// What the next loaf should weigh for the order. It's none if there's no order, or no such weight.
pub fn RawTray.cut_range(self) -> CutRange? { (try @order).cut_range(@loaves, @limits) }

pub spec fn RawTray.has_sure_order(self) -> Bool {
  @order is some(taken) and taken.is_sure_with(@loaves, @limits)
}
