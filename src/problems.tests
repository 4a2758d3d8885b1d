fn message(problem: Problem) -> Text { "{problem}" }

test message {
  :repeated_dough("rye")         => `two doughs are named "rye"`
  :repeated_product("thin")      => `two products are named "thin"`
  :repeated_order("ann")         => `two orders have the id "ann"`
  :repeated_batch("B1")          => `two batches have the id "B1"`
  :unknown_product("ann", "tin") => `order "ann" is for "tin", which isn't a product`
  :unknown_order("ann")          => `there's no order "ann"`
  :unknown_batch("B1")           => `there's no batch "B1"`
  :mixed_doughs("B1")            => `batch "B1" has products of more than one dough`
  :planned_late("B1", "ann")     => `batch "B1" starts too late for order "ann"`
  :not_as_ordered("ann", 10, 9)  => `order "ann" is for 10, but its batches make 9`
  :unfit_spares("ann", "B1")     => `the spares of order "ann" don't fit the dough of batch "B1"`
  :past_due("ann")               => `order "ann" was due before the changes, so it can't be changed`
  :too_many_loaves               => "the numbers of loaves are too large to add up"
  :too_much_money                => "the amounts of money are too large to add up"
}
