// What's special about the sales and the deaths. A weight, a price or a count that's taken for a
// tag would take the wrong animal off the books.
part of paste

fn Reader.removes_cattle(self) -> Bool { @source is :sales | :deaths }

// `later` has the cells that could be taken for tags, though they aren't first on the line.
fn Reader.refuse_figures(self, later: [Text]) {
  if not @removes_cattle() { return }
  for cell in later {
    tag: Text = if cells.is_tag(cell) { cell } else { cell.cut(' ').0 }
    if cells.is_number(tag) {
      fail Unreadable {
        message: "“{tag}” could be a weight or a price. Add a header row, or if they're all tags, put only spaces between them.",
      }
    }
  }
}

// "2 head", "5 March" and "12 Mile" have the shape of a tag and a remark.
fn Reader.refuse_number_and_words(self, text: Str, first: Str) {
  if @removes_cattle() and cells.is_number(first) {
    fail Unreadable {
      message: "“{text}” could be a count, a date or a paddock. If {first} is a tag, put a comma after it.",
    }
  }
}
