// What a check fails with.

pub data Wrong { what: Text }

Wrong is Shown {
  fn text(self) -> Text { @what }
}
