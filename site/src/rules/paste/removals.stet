// What's special about the sales and the deaths. A weight, a price or a count that's taken for a
// tag would take the wrong animal off the books.
part of paste

// `later` has the cells that could be taken for tags, though they aren't first on the line.
fn Reader.refuse_figures(self, later: [Text]) {
  if @source is not (:sales | :deaths) { return }
  for cell in later {
    tag: Text = if cells.is_tag(cell) { cell } else { cell.cut(' ').0 }
    if cells.is_number(tag) {
      fail Unreadable {
        message: "“{tag}” could be a weight or a price. Add a header row, or if they're all tags, put only spaces between them.",
      }
    }
  }
}
