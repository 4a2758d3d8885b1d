// The reasons why the library refuses its input.

pub type Problem =
  | repeated_dough(Text)
  | repeated_product(Text)
  | repeated_order(Text)
  | repeated_batch(Text)
  | lookalike_customers(order: Text, other_order: Text)
  | unknown_product(order: Text, product: Text)
  | unknown_order(Text)
  | unknown_batch(Text)
  | mixed_doughs(batch: Text)
  | planned_late(batch: Text, order: Text)
  | not_as_ordered(order: Text, ordered: Int, planned: Int)
  | unfit_spares(order: Text, batch: Text)
  | past_due(order: Text)
  | backdated(at: Moment, revised_at: Moment)
  | too_many_loaves
  | too_much_money

pub Problem is Shown {
  fn text(self) -> Text {
    match self {
      :repeated_dough(name) => "two doughs are named \"{name}\""
      :repeated_product(name) => "two products are named \"{name}\""
      :repeated_order(id) => "two orders have the id \"{id}\""
      :repeated_batch(id) => "two batches have the id \"{id}\""
      :lookalike_customers(order, other_order) =>
        "orders \"{order}\" and \"{other_order}\" have customers whose names differ only by white"
          + " space at the start or end"
      :unknown_product(order, product) =>
        "order \"{order}\" is for \"{product}\", which isn't a product"
      :unknown_order(id) => "there's no order \"{id}\""
      :unknown_batch(id) => "there's no batch \"{id}\""
      :mixed_doughs(batch) => "batch \"{batch}\" has products of more than one dough"
      :planned_late(batch, order) => "batch \"{batch}\" starts too late for order \"{order}\""
      :not_as_ordered(order, ordered, planned) =>
        "order \"{order}\" is for {ordered}, but its batches make {planned}"
      :unfit_spares(order, batch) =>
        "the spares of order \"{order}\" don't fit the dough of batch \"{batch}\""
      :past_due(order) => "order \"{order}\" was due before the changes, so it can't be changed"
      :backdated(at, revised_at) =>
        "the changes are dated {at}, before the plan was revised at {revised_at}"
      :too_many_loaves => "the numbers of loaves are too large to add up"
      :too_much_money => "the amounts of money are too large to add up"
    }
  }
}
