// A tray that hasn't been baked yet, with all that it will be judged by.
import ./bread { Bread, Percent }
import ./inspector { Limits, loaves_per_tray }
import ./order { Order, Prospect }
import ./oven { Outlook, tray_outlook }

pub data RawTray {
  bread: Bread,
  limits: Limits,
  // It's none unless the baker has taken this tray's order.
  order: Order? = none,
  // The raw weight of each loaf.
  loaves: List<Size> = [],
} where loaves.size <= loaves_per_tray

pub fn RawTray.new(bread: Bread, lightest: Percent) -> RawTray {
  RawTray { bread, limits: bread.limits(lightest) }
}

pub fn RawTray.is_full(self) -> Bool { @loaves.size == loaves_per_tray }

pub fn RawTray.outlook(self) -> Outlook { tray_outlook(@loaves, @limits) }

// It's none if the tray has no order.
pub fn RawTray.prospect(self) -> Prospect? { @order?.prospect(@loaves, @limits) }

pub spec fn RawTray.has_sure_order(self) -> Bool {
  @order is some(taken) and taken.is_sure_with(@loaves, @limits)
}
