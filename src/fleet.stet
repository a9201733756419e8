// What a service's running instances reserve of one resource. Sizes differ during a rollout.
import ./quantities { Amount }

pub type Fleet {
  pub readonly reservations: List<Amount>,  // one for each instance
  pub readonly smallest: Amount,
  pub readonly largest: Amount,
}
  claim @reservations.min() == @smallest and @reservations.max() == @largest

pub fn Fleet.new(take reservations: List<Amount>) -> Fleet {
  (some(smallest), some(largest)) =
    (reservations.min(), reservations.max()) else panic("the newest sample's instance is running")
  Fleet { reservations, smallest, largest }
}
