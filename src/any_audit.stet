// What the command needs of an audit, with or without top-ups.
import ./festival { Product }

pub trait AnyAudit {
  // It has no breach and no beaten best deal.
  is_clear(self) -> Bool

  // The part that concerns the chosen product, or all of it if none is chosen.
  narrowed_to(take self, chosen: Product?) -> Self
}
