// What a check fails with.

pub data Wrong { what: Text }

Wrong is Shown {
  fn text(self) -> Text { @what }
}

pub fn check(holds: Bool, otherwise: Str) {
  if not holds { fail Wrong { what: otherwise } }
}
