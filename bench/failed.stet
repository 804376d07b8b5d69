// How a benchmark says that it missed its mark.

pub data Failed { why: Text }

pub Failed is Shown {
  fn text(self) -> Text { @why }
}
