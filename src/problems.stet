// The reasons why the library refuses its input.

pub type Problem = repeated_dough(Text) | repeated_product(Text) | too_much_money

pub Problem is Shown {
  fn text(self) -> Text {
    match self {
      :repeated_dough(name) => "two doughs are named \"{name}\""
      :repeated_product(name) => "two products are named \"{name}\""
      :too_much_money => "the amounts of money are too large to add up"
    }
  }
}
