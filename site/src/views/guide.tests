import ../convert { convert }
import ../example { example }

test "every example in the guide is accepted" {
  sheet = each(Sheet.all)
  lines = tips(sheet).map(entry => entry.example)

  // A message is tried by itself, since an earlier one may take away what it refers to.
  texts: List<Text> = if sheet == :messages {
    lines
  } else {
    ["{example.text(sheet)}\n{lines.join("\n")}"]
  }

  for text in texts {
    var sheets = copy example
    sheets.set(sheet, text)
    expect convert(sheets).problems == []
  }
}
