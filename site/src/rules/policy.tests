test "an edit to a category's terms takes effect, and leaves the others alone" (
  edits: List<(Category, Terms?)>,
) {
  var policy = Policy {}, grid = Category.all.map(usual_terms)
  for (category, typed) in edits {
    wanted = typed else usual_terms(category)
    policy.change_terms(category, it => it = wanted)
    grid[Int(category)] = wanted
    expect Category.all.map(it => policy.terms(it)) == grid
    expect (policy == Policy {}) == (grid == Category.all.map(usual_terms))
  }
}
