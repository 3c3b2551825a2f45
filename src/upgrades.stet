// Reads the sales that an earlier release saved, when an order was in just one unit.
part of state

pub Sale is store.Row {
  version = 2

  fn upgrade(take old: SaleV1) -> Sale {
    Sale {
      order: old.order.unit.times(old.order.quantity),
      shop: old.shop,
      handover: old.handover,
      cancelled: old.cancelled,
    }
  }
}

data OrderV1 { quantity: Quantity, unit: Unit }
data SaleV1 { order: OrderV1, shop: Note, handover: Handover, cancelled: Stamp? = none }

pub SaleV1 is store.Row
