fn sized(sizes: [Int]) -> List<Item> { sizes.map(size => Item { size }) }

fn starts(content: Content) -> List<Int> {
  List.filled_by(content.count() + 1, index => Int(content.start_of(index)))
}

test "items lie end to end, and a splice says which span it changed" {
  var content = Content.new()
  expect content.splice(0, 0, sized([10, 20, 30]))
    == Change { start: 0, old_end: 0, new_end: 60, length: 60 }
  expect content.splice(1, 2, sized([5, 0, 7]))
    == Change { start: 10, old_end: 30, new_end: 22, length: 52 }
  expect starts(content) == [0, 10, 15, 15, 22, 52]
}

test "a bad splice is refused" {
  var content = Content.new()
  _ = content.splice(0, 0, sized([10, max_length - 10]))
  expect content.splice(each(-1, 2), 1, []) fails :no_such_item
  expect content.splice(0, 3, []) fails :no_such_item
  expect content.splice(0, 0, sized([0, -1])) fails :negative_size
  expect content.splice(0, 1, sized([each(11, Int.max_value())])) fails :too_long
  expect starts(content) == [0, 10, max_length]
}

test "positions agree with a plain list of sizes" (splices: List<(u8, u8, List<u16>)>) {
  var content = Content.new(), model = List<Int>()
  for (at, count, new_sizes) in splices {
    from = Int(at) % (model.size + 1)
    to = min(from + count % 3, model.size)
    sizes = new_sizes.map(size => Int(size))
    _ = content.splice(from, to, sized(sizes))
    model.replace_range(from, to, sizes)
    expect starts(content) == List.filled_by(model.size + 1, index => model[..index].sum())
  }
}
